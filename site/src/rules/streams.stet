// What a stream is, and the record of which stream each request belongs to. The search can only
// propose streams. They're accepted or refused here.
import ./request { Request, microsecond, millisecond }

// Any two requests make a stride, so it takes a second step to show a pattern.
pub type MinSteps = Int where 2 <= it <= 1000, "Choose from 2 to 1,000 steps."

// The search's time grows with its reach, which is why that has a limit.
pub type Reach = Int where 1 <= it <= 4096, "Choose from 1 to 4,096 requests."
pub type Distance = Int where 0 <= it < 1 << 48, "Give a number of blocks, from 0 up."
pub type Pause = Int where microsecond <= it <= 3_600_000 * millisecond

pub data Rule {
  min_steps: MinSteps = 8,
  reach: Reach = 512,      // How many places later in the trace a stream's next request may be.
  max_skip: Distance = 0,  // How many blocks a sequential stream may leave out at a step.
  max_stride: Distance = 65_536,
  max_pause: Pause? = none,  // From one request's issue to the next one's. None is no limit.
}

// A stride is measured from one request's first block to the next one's.
pub type Pattern = sequential | strided(Int)

// `members` are positions in the trace.
pub data Stream { pattern: Pattern, members: List<Size> }

// Whether `next` is where the pattern says that the request after `last` should be, and comes soon
// enough.
pub fn Rule.fits(self, pattern: Pattern, last: Request, next: Request) -> Bool {
  // A stream never stands still, turns back, or mixes reads with writes.
  claim if result {
    next.address > last.address and next.operation == last.operation
  }

  moved = next.address - last.address
  is_in_place = match pattern {
    :sequential => last.length <= moved <= last.length + @max_skip
    :strided(stride) => moved == stride and 0 < stride <= @max_stride
  }

  is_in_place and next.operation == last.operation and @allows_pause(next.time - last.time)
}

pub fn Rule.allows_pause(self, pause: Int) -> Bool {
  if @max_pause is some(limit) { pause <= limit } else { true }
}

pub fn Rule.allows_step(self, requests: [Request], pattern: Pattern, from: Size, to: Size) -> Bool {
  from < to < requests.size and to - from <= @reach and @fits(pattern, requests[from], requests[to])
}

// A stream has enough steps, and every one of them fits its pattern.
pub spec fn is_stream(stream: Stream, requests: [Request], rule: Rule) -> Bool {
  stream.members.size - 1 >= rule.min_steps and every step in 1..stream.members.size {
    rule.allows_step(requests, stream.pattern, stream.members[step - 1], stream.members[step])
  }
}

fn check_stream(stream: Stream, requests: [Request], rule: Rule) -> Bool {
  claim result == is_stream(stream, requests, rule)

  members = stream.members
  if members.size <= rule.min_steps { return false }
  for step in 1..members.size {
    if not rule.allows_step(requests, stream.pattern, members[step - 1], members[step]) {
      return false
    }
  }

  true
}

// The requests, divided among streams and the random remainder. `owners` has each request's
// stream, as a position in `streams`, or none if the request is random.
pub type Partition {
  pub readonly requests: List<Request>,
  pub readonly rule: Rule,
  pub readonly streams: List<Stream>,
  pub readonly owners: List<Size?>,
}
  claim @owners.size == @requests.size
  claim every stream in @streams { is_stream(stream, @requests, @rule) }
  // A stream owns all of its members, so no request is in two streams.
  claim every id, stream in @streams {
    every member in stream.members { member < @owners.size and @owners[member] == id }
  }
  // A request that isn't random is a member of the stream that owns it.
  claim every position, owner in @owners {
    if owner is some(id) { id < @streams.size and @streams[id].members.has(position) }
  }
  // So the streams and the random remainder add up to the trace.
  claim @streams.sum(stream => stream.members.size) + @owners.count(owner => owner is none)
    == @requests.size

// Every request starts out as random.
pub fn Partition.new(take requests: List<Request>, rule: Rule) -> Partition {
  owners = List<Size?>.filled(requests.size, none)
  Partition { requests, rule, streams: [], owners }
}

pub fn Partition.is_random(self, position: Size) -> Bool { @owners[position] is none }

pub fn Partition.random_positions(self) -> List<Size> {
  var positions = List<Size>()
  for position, owner in @owners {
    if owner is none { positions.push(position) }
  }

  positions
}

// Adds the stream, unless it breaks the rule or wants a request that another stream has.
pub fn Partition.declare(edit self, stream: Stream) -> Bool {
  claim result
    == (is_stream(stream, @requests, @rule)
      and every member in stream.members { (old @owners)[member] is none })
  claim if result { @streams == old @streams + [stream] } else { identical(self, old self) }
  claim @requests == old @requests and @rule == old @rule
  claim every position, owner in @owners {
    (owner is none)
      == ((old @owners)[position] is none and not (result and stream.members.has(position)))
  }

  if not check_stream(stream, @requests, @rule) { return false }
  if not stream.members.all(member => @is_random(member)) { return false }
  assign(edit @owners, stream.members, @streams.size)
  @streams.push(stream)
  true
}

fn assign(edit owners: List<Size?>, members: [Size], id: Size) {
  proved require every member in members { member < owners.size and owners[member] is none }
  proved require every step in 1..members.size { members[step - 1] < members[step] }
  claim owners.count(owner => owner is none)
    == (old owners).count(owner => owner is none) - members.size
  claim owners.size == old owners.size
  claim every position, owner in owners {
    owner == if members.has(position) { some(id) } else { (old owners)[position] }
  }

  for at, member in members {
    invariant every later in at..members.size { owners[members[later]] is none }

    owners[member] = id
  }
}

// The brief's first rule, in its own words, with no mention of `owners`.
pub proof fn belongs_to_exactly_one(partition: Partition, position: Size) {
  require position < partition.requests.size
  claim partition.is_random(position)
    == not partition.streams.any(stream => stream.members.has(position))
  claim every first, one in partition.streams {
    every second, other in partition.streams {
      if one.members.has(position) and other.members.has(position) { first == second }
    }
  }
}

// The rule about steps, written out so that a slip in `fits` or `allows_step` couldn't hide.
pub proof fn keeps_its_pattern(partition: Partition, id: Size, step: Size) {
  require id < partition.streams.size, 1 <= step < partition.streams[id].members.size

  spec stream = partition.streams[id]
  spec last = partition.requests[stream.members[step - 1]]
  spec next = partition.requests[stream.members[step]]
  claim stream.members.size > partition.rule.min_steps
  claim 0 < stream.members[step] - stream.members[step - 1] <= partition.rule.reach
  claim next.address > last.address and next.operation == last.operation
  claim if partition.rule.max_pause is some(limit) { next.time <= last.time + limit }
  claim match stream.pattern {
    :sequential => 0 <= next.address - (last.address + last.length) <= partition.rule.max_skip
    :strided(stride) =>
      next.address == last.address + stride and stride <= partition.rule.max_stride
  }
}

// The other way around, so that a `fits` that refused too much couldn't excuse a missed stream.
pub proof fn allows_every_fair_step(rule: Rule, requests: [Request], from: Size, to: Size) {
  require from < to < requests.size, to - from <= rule.reach
  require requests[from].operation == requests[to].operation
  require if rule.max_pause is some(limit) { requests[to].time <= requests[from].time + limit }

  spec moved = requests[to].address - requests[from].address
  claim if 0 <= moved - requests[from].length <= rule.max_skip {
    rule.allows_step(requests, :sequential, from, to)
  }

  claim if 1 <= moved <= rule.max_stride { rule.allows_step(requests, :strided(moved), from, to) }
}
