// A cache of the requests from which a stride can't take enough steps. A run that's too short is
// followed to its end from each of its requests in turn, which is slow if a stream takes hundreds
// of steps. So once a stride has wasted enough work, all of its runs are measured in one pass.
import bitset { BitSet }
import ./request { Address, Operation, Time }
import ./streams { Distance, Partition, Rule }

// Following a run for one step costs about as much as this many requests do in that pass.
const requests_per_step = 10

// This is a prime, and more than the longest reach, so that the multiples of one stride seldom
// share a slot. A Map made the slowest searches take half as long again.
const slot_count = 8191

// `starts` has the requests that aren't ruled out, for the last stride that was measured in this
// slot. No stream has a stride of 0.
type Slot { stride: Distance = 0, starts: BitSet = BitSet(), steps_wasted: Int = 0 }

// What the pass needs of a request. It's read hundreds of times, so it's kept small.
type Place { address: Address, time: Time, position: u32, operation: Operation }

pub type Shortfalls {
  slots: List<Slot> = [],
  // The requests that were random when a stride was first measured, by address and position.
  places: List<Place> = [],
}

pub fn Shortfalls.new() -> Shortfalls { Shortfalls {} }

// Streams only ever take requests away, so what's been ruled out stays so.
pub inline fn Shortfalls.rule_out(self, start: Size, stride: Distance) -> Bool {
  if @slots.is_empty() { return false }
  slot = @slots[stride % slot_count]
  slot.stride == stride and not slot.starts.has(start)
}

// Records that a run at this stride took some steps, but too few.
pub fn Shortfalls.add_waste(edit self, partition: Partition, stride: Distance, steps: Int) {
  if @slots.is_empty() { @slots = List.filled(slot_count, Slot {}) }
  edit slot = @slots[stride % slot_count]
  if slot.stride == stride { return }
  slot.steps_wasted += steps
  if slot.steps_wasted * requests_per_step < partition.requests.size { return }
  if @places.is_empty() { @places = places_in(partition) }
  slot = Slot { stride, starts: starts_at(stride, @places, partition.rule) }
}

fn places_in(partition: Partition) -> List<Place> {
  var places = partition.random_positions().map(position => {
    request = partition.requests[position]
    Place {
      address: request.address,
      time: request.time,
      position: u32(position),
      operation: request.operation,
    }
  })

  places.sort_by_int(place => place.address)
  places
}

// The positions from which some choice of steps at this stride is enough for a stream.
fn starts_at(stride: Distance, places: [Place], rule: Rule) -> BitSet {
  require stride > 0

  var starts = BitSet(), steps_from = List<u16>.filled(places.size, 0)

  // Where the places begin that a step from this one could go to.
  var soonest = places.size
  for at, from in reverse places {
    address = from.address + stride
    while places[soonest - 1].is_beyond(address, from.position) { soonest -= 1 }
    var steps = 0
    for next in soonest..places.size {
      to = places[next]
      if to.is_beyond(address, Int(from.position) + rule.reach) { break }
      if to.operation == from.operation and rule.allows_pause(to.time - from.time) {
        steps = max(steps, min(steps_from[next] + 1, rule.min_steps))
      }
    }

    steps_from[at] = u16(steps)
    if steps == rule.min_steps { starts.add(from.position) }
  }

  starts
}

inline fn Place.is_beyond(self, address: Int, position: Int) -> Bool {
  @address > address or (@address == address and @position > position)
}
