// Finding streams in which each request starts where the last one ended.
import ./runs { Addresses }
import ./streams { Partition, Stream }

pub fn find_all(edit partition: Partition, addresses: Addresses) {
  claim partition.requests == old partition.requests and partition.rule == old partition.rule

  min_steps = partition.rule.min_steps
  var prospects = List<Int>.filled(partition.requests.size, min_steps)
  for start in 0..partition.requests.size {
    if not partition.is_random(start) or prospects[start] < min_steps { continue }
    var members = extended(partition, addresses, [start])
    if members.size == 1 { continue }

    // A stray request may have led it into a dead end.
    if members.size <= min_steps {
      opening = find_opening(partition, addresses, start, edit prospects) else continue
      members = extended(partition, addresses, opening)
    }

    if runs.is_by_chance(partition, addresses, members) { continue }
    _ = partition.declare(Stream { pattern: :sequential, members })
  }
}

// Takes steps for as long as there are any.
fn extended(partition: Partition, addresses: Addresses, take members: List<Size>) -> List<Size> {
  while best_step(partition, addresses, members[members.size - 1]) is some(next) {
    members.push(next)
  }

  members
}

// Any run from `start` that has just enough steps, found by backing out of dead ends. `prospects`
// has the most steps that could follow each request, so that no dead end is explored twice.
fn find_opening(
  partition: Partition,
  addresses: Addresses,
  start: Size,
  edit prospects: List<Int>,
) -> List<Size>? {
  min_steps = partition.rule.min_steps
  var members: List<Size> = [start]
  while members.size <= min_steps {
    last = try members.last()
    best = most_promising_step(partition, addresses, last, prospects)
    if best is some(next) and members.size + prospects[next] >= min_steps {
      members.push(next)
    } else {
      prospects[last] = if best is some(next) { prospects[next] + 1 } else { 0 }
      _ = members.pop()
    }
  }

  members
}

fn most_promising_step(
  partition: Partition,
  addresses: Addresses,
  position: Size,
  prospects: [Int],
) -> Size? {
  var best = try first_step(partition, addresses, position, _ => true)
  while prospects[best] < partition.rule.min_steps {
    best = first_step(partition, addresses, position, next => prospects[next] > prospects[best])
      else break
  }

  best
}

// Where streams cross, a stranger may ask for just the block that this stream wants next. So the
// soonest request that fits gives way to a later one for the same block, if that one keeps the
// stream's length or if the soonest leads nowhere.
fn best_step(partition: Partition, addresses: Addresses, position: Size) -> Size? {
  requests = partition.requests[..]
  soonest = try first_step(partition, addresses, position, _ => true)
  (address, length) = (requests[soonest].address, requests[position].length)
  if requests[soonest].length == length { return soonest }

  rival = first_step(partition, addresses, position, next => {
    next > soonest and requests[next].address == address
  }) else return soonest

  alike = first_step(partition, addresses, position, next => {
    requests[next].address == address and requests[next].length == length
  })

  if alike is not none { return alike }
  if first_step(partition, addresses, soonest, _ => true) is none { rival } else { soonest }
}

fn first_step(
  partition: Partition,
  addresses: Addresses,
  position: Size,
  is_wanted: fn(Size) -> Bool,
) -> Size? {
  (requests, rule) = (partition.requests[..], partition.rule)
  last = requests[position]
  addresses.find_near(position, rule.reach, last.blocks().to, rule.max_skip, next => {
    is_wanted(next) and partition.is_random(next) and rule.fits(:sequential, last, requests[next])
  })
}
