// Finding streams in which each request starts a fixed distance beyond the last one's start.
import ./addresses { Addresses }
import ./chance { longest_by_chance }
import ./doubts { Doubts }
import ./shortfalls { Shortfalls }
import ./runs
import ./span { Span }
import ./streams { Distance, Partition, Stream }
import ./upcoming { Upcoming }

// Every request of a long stream looks for its round, so that takes no more steps than this.
const most_steps_previewed = 8

// Streams are numbered and colored in the order that they're declared. So they're found in a draft,
// and then declared in the order that they start.
pub fn find_all(edit partition: Partition, addresses: Addresses) {
  claim partition.requests == old partition.requests and partition.rule == old partition.rule
  claim every position, owner in partition.owners {
    if owner is none { (old partition.owners)[position] is none }
  }

  var draft = copy partition
  search_in_rounds(edit draft, addresses)
  found = draft.streams[partition.streams.size..].sorted_by(stream => stream.members[0])
  for stream in found { _ = partition.declare(stream) }
}

// Every second or third request of a stream makes a stride too, so finer strides have to go first.
// The rounds take strides of 1, then 2 to 3, 4 to 7 and so on, which puts all of a stride's
// multiples in later rounds than its own.
fn search_in_rounds(edit partition: Partition, addresses: Addresses) {
  // For each request, the next round in which a stream might start there. Round 0 has no strides,
  // and only fills this in.
  var due = List<Int?>.filled(partition.requests.size, 0)
  var doubts = Doubts(partition.requests.size)
  for round in 0..=round_of(partition.rule.max_stride) {
    if not due.has(round) { continue }
    starts = partition.random_positions()
    var upcoming = Upcoming(partition.requests, starts), shortfalls = Shortfalls()
    for start in starts {
      upcoming.pass(partition.requests[start].address, start)
      if due[start] != round or not partition.is_random(start) { continue }
      search = Search { partition, addresses, upcoming }
      match search.stream_from(start, round, edit doubts, edit shortfalls) {
        some(stream) => _ = partition.declare(stream)
        none => due[start] = search.next_round(start, round, doubts)
      }
    }
  }
}

fn round_of(stride: Int) -> Int { stride.bit_width() }

fn strides_in(round: Int) -> Span { Span { from: max((1 << round) / 2, 1), to: 1 << round } }

type Search { partition: read Partition, addresses: read Addresses, upcoming: read Upcoming }

// The stream that `start` leads to in this round. A run that's refused is added to the doubts.
fn Search.stream_from(
  self,
  start: Size,
  round: Int,
  edit doubts: Doubts,
  edit shortfalls: Shortfalls,
) -> Stream? {
  (second, stride) = try @lasting_step(start, round, doubts, edit shortfalls)

  // Judging a run by its first members limits the work that's wasted if it's refused.
  sample = [start] + @run_from(second, stride, longest_by_chance)
  if @is_doubtful(sample, doubts) {
    doubts.add(sample)
    return none
  }

  // Its first requests may have been refused on account of a stream that's been taken out since.
  members = [start] + @run_from(second, stride, @partition.requests.size)
  whole = @run_up_to(start, stride) + members[1..]
  is_extended = whole.size > members.size and not @is_doubtful(whole, doubts)
  Stream { pattern: :strided(stride), members: if is_extended { whole } else { members } }
}

// The soonest step from `start`, at one of this round's strides, that leads to enough for a stream.
// The shortfalls only save time: a step that they rule out would have fallen short here too.
fn Search.lasting_step(
  self,
  start: Size,
  round: Int,
  doubts: Doubts,
  edit shortfalls: Shortfalls,
) -> (Size, Int)? {
  wanted = u16(@partition.rule.min_steps)

  // Stopping the scan for each short run is slow, and so is taking many of a long one's steps
  // twice.
  screened = min(wanted / 4 + 1, most_steps_previewed)
  var seconds = @seconds_after(start, doubts)
  while @first_step(start, seconds, strides_in(round), (next, distance) => {
    not shortfalls.rule_out(start, distance)
      and @has_last_step(next, distance, wanted)
      and @steps_taken(next, distance, screened) == screened
  }) is some((second, stride)) {
    steps = @steps_taken(second, stride, wanted)
    if steps == wanted { return (second, stride) }

    // A run that ends within the preview costs too little to keep track of.
    if steps >= most_steps_previewed { shortfalls.add_waste(@partition, stride, steps) }
    seconds.from = second + 1
  }

  none
}

fn Search.is_doubtful(self, members: [Size], doubts: Doubts) -> Bool {
  doubts.explain(@partition, members) or chance.is_by_chance(@partition, @addresses, members)
}

// The first round after this one that has a promising stride from `start`. Most random requests
// have none, and so are searched only once.
fn Search.next_round(self, start: Size, round: Int, doubts: Doubts) -> Int? {
  steps = u16(min(@partition.rule.min_steps, most_steps_previewed))
  finest = strides_in(round).to
  var strides = Span { from: finest, to: max(finest, @partition.rule.max_stride + 1) }
  var seconds = @seconds_after(start, doubts)
  var soonest: Int? = none
  while @first_step(start, seconds, strides, (next, distance) => {
    @has_last_step(next, distance, steps) and @steps_taken(next, distance, steps) == steps
  }) is some((second, stride)) {
    soonest = round_of(stride)
    seconds.from = second + 1
    strides.to = strides_in(round_of(stride)).from
  }

  soonest
}

// Where a stream's second request may be: within reach, and without skipping a doubted run's.
fn Search.seconds_after(self, start: Size, doubts: Doubts) -> Span {
  last = doubts.after(@partition, start) else (start + @partition.rule.reach)
  Span { from: start + 1, to: last + 1 }
}

// Tries each of `seconds` as a stream's second request, soonest first. Returns the first whose
// stride is one of `strides` and is wanted, along with that stride.
fn Search.first_step(
  self,
  start: Size,
  seconds: Span,
  strides: Span,
  is_wanted: fn(Size, Distance) -> Bool,
) -> (Size, Int)? {
  if strides.size() == 0 { return none }
  (requests, rule) = (@partition.requests[..], @partition.rule)
  first = requests[start]
  chosen = try @addresses.find_near(
    seconds.from - 1,
    seconds.size(),
    first.address + strides.from,
    strides.size() - 1,
    second => {
      stride = requests[second].address - first.address
      @partition.is_random(second)
        and strides.has(stride)
        and rule.fits(:strided(stride), first, requests[second])
        and is_wanted(second, stride)
    },
  )

  (chosen, requests[chosen].address - first.address)
}

// Whether there may be a request where the last of the wanted steps would end, counting the first,
// to `second`. In a busy region most strides take a few steps by luck, so it's quicker to ask this
// before taking any.
inline fn Search.has_last_step(self, second: Size, stride: Distance, wanted: u16) -> Bool {
  left = wanted - 1
  goal = @partition.requests[second].address + left * stride
  @upcoming.find(goal, second + left * @partition.rule.reach, _ => true) is not none
}

// How many of the wanted steps a stride takes, counting its first, to `second`. This is the
// search's busiest loop, so it's inlined, and the narrow types spare it some tests for overflow.
inline fn Search.steps_taken(self, second: Size, stride: Distance, wanted: u16) -> u16 {
  (requests, rule) = (@partition.requests[..], @partition.rule)
  var position = second
  for taken in 1..wanted {
    position = @upcoming.find(requests[position].address + stride, position + rule.reach, next => {
      rule.allows_step(requests, :strided(stride), position, next) and @partition.is_random(next)
    }) else return taken
  }

  wanted
}

// This scans for each step, since the index gets slower the further a run is from where it started.
fn Search.run_from(self, start: Size, stride: Int, most: Int) -> List<Size> {
  (requests, reach) = (@partition.requests[..], @partition.rule.reach)
  runs.follow(start, most: most, position => {
    @addresses.find_near(position, reach, requests[position].address + stride, 0, next => {
      @can_step(position, next, stride)
    })
  })
}

fn Search.run_up_to(self, end: Size, stride: Int) -> List<Size> {
  (requests, reach) = (@partition.requests[..], @partition.rule.reach)
  backward = runs.follow(end, position => {
    @addresses.find_before(position, reach, requests[position].address - stride, last => {
      @can_step(last, position, stride)
    })
  })

  backward.reversed()
}

fn Search.can_step(self, from: Size, to: Size, stride: Int) -> Bool {
  @partition.rule.allows_step(@partition.requests, :strided(stride), from, to)
    and @partition.is_random(from)
    and @partition.is_random(to)
}
