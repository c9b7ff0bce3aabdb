// Pulling the streams out of a trace. It's given the whole trace and the rule, and nothing about
// what's on the screen, which is why zooming can't change its answer.
import ./request { Request }
import ./streams { Partition, Pattern, Rule, Stream }
import ./upcoming { Upcoming }

// Sequential streams go first, or else every second request of one would pass for a stride.
pub fn untangle(take requests: List<Request>, rule: Rule) -> Partition {
  claim result.requests == old requests and result.rule == rule

  var partition = Partition(requests, rule)
  find_sequential(edit partition)
  find_strided(edit partition)
  partition
}

fn find_sequential(edit partition: Partition) {
  claim partition.requests == old partition.requests and partition.rule == old partition.rule

  for start in 0..partition.requests.size {
    if not partition.is_random(start) { continue }
    members = follow(start, position => next_in_sequence(partition, position))
    _ = partition.declare(Stream { pattern: :sequential, members })
  }
}

// Where streams cross, a stranger may ask for just the block that this stream wants next. So the
// soonest request that fits gives way to a later one for the same block, if that one keeps the
// stream's length or if the soonest leads nowhere.
fn next_in_sequence(partition: Partition, position: Size) -> Size? {
  requests = partition.requests[..]
  soonest = try first_in_sequence(partition, position, _ => true)
  (address, length) = (requests[soonest].address, requests[position].length)
  if requests[soonest].length == length { return soonest }

  rival = first_in_sequence(
    partition,
    position,
    next => next > soonest and requests[next].address == address,
  ) else return soonest
  alike = first_in_sequence(
    partition,
    position,
    next => requests[next].address == address and requests[next].length == length,
  )
  if alike is not none { return alike }
  if first_in_sequence(partition, soonest, _ => true) is none { rival } else { soonest }
}

fn first_in_sequence(partition: Partition, position: Size, is_wanted: fn(Size) -> Bool) -> Size? {
  (requests, rule) = (partition.requests[..], partition.rule)
  last = requests[position]
  for next in position + 1..min(position + 1 + rule.reach, requests.size) {
    if rule.fits(:sequential, last, requests[next])
        and partition.is_random(next)
        and is_wanted(next) {
      return next
    }
  }

  none
}

fn find_strided(edit partition: Partition) {
  claim partition.requests == old partition.requests and partition.rule == old partition.rule

  var upcoming = Upcoming(partition.requests, random_positions(partition))
  for start in 0..partition.requests.size {
    if not partition.is_random(start) { continue }
    upcoming.pass(partition.requests[start].address, start)
    stride = own_stride(partition, upcoming, start) else continue
    members = follow(start, position => next_by_stride(partition, upcoming, position, stride))
    _ = partition.declare(Stream { pattern: :strided(stride), members })
  }
}

fn random_positions(partition: Partition) -> List<Size> {
  var positions = List<Size>()
  for position, owner in partition.owners {
    if owner is none { positions.push(position) }
  }

  positions
}

// A stray request just before a stream can line up with, say, every fifth request of it. Following
// that stride would break the real stream into pieces, so it's passed over.
fn own_stride(partition: Partition, upcoming: Upcoming, start: Size) -> Int? {
  first_stride(partition, upcoming, start, (second, stride) => {
    finer = first_stride(partition, upcoming, second, (_, _) => true) else return true
    finer == stride or stride % finer != 0
  })
}

// Tries each request within reach as the second of a stream, soonest first, and returns the first
// stride that goes on for long enough and is wanted.
fn first_stride(
  partition: Partition,
  upcoming: Upcoming,
  start: Size,
  is_wanted: fn(Size, Int) -> Bool,
) -> Int? {
  (requests, rule) = (partition.requests[..], partition.rule)
  first = requests[start]
  for second in start + 1..min(start + 1 + rule.reach, requests.size) {
    stride = requests[second].address - first.address
    if rule.fits(:strided(stride), first, requests[second])
        and partition.is_random(second)
        and goes_on(partition, upcoming, second, stride)
        and is_wanted(second, stride) {
      return stride
    }
  }

  none
}

// Whether a stride that has taken one step, to `second`, takes the rest that the rule asks for.
fn goes_on(partition: Partition, upcoming: Upcoming, second: Size, stride: Int) -> Bool {
  var position = second
  for _ in 1..partition.rule.min_steps {
    position = next_by_stride(partition, upcoming, position, stride) else return false
  }

  true
}

fn next_by_stride(partition: Partition, upcoming: Upcoming, position: Size, stride: Int) -> Size? {
  (requests, rule) = (partition.requests[..], partition.rule)
  upcoming.find(requests[position].address + stride, position + rule.reach, next => {
    rule.allows_step(requests, :strided(stride), position, next) and partition.is_random(next)
  })
}

fn follow(start: Size, step: fn(Size) -> Size?) -> List<Size> {
  var members: List<Size> = [start], position = start
  while step(position) is some(next) {
    members.push(next)
    position = next
  }

  members
}
