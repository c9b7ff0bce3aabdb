// Finding streams in which each request starts where the last one ended.
part proofs/sequences

import ./addresses { Addresses }
import ./chance
import ./request { Request }
import ./runs
import ./streams { Partition, Rule, Stream }

// A sequential stream that keeps the rule, but whose requests are all random.
pub spec fn is_missed(stream: Stream, partition: Partition) -> Bool {
  stream.pattern == :sequential
    and streams.is_stream(stream, partition.requests, partition.rule)
    and every member in stream.members {
      member < partition.owners.size and partition.owners[member] is none
    }
}

// Whether any sequential steps from here reach an address that could be called hot.
pub spec fn leads_to_repeats(position: Size, requests: [Request], rule: Rule) -> Bool {
  decreases requests.size - position

  position < requests.size
    and (chance.is_much_repeated(requests, requests[position])
      or any next in position + 1..requests.size {
        rule.allows_step(requests, :sequential, position, next)
          and leads_to_repeats(next, requests, rule)
      })
}

pub fn find_all(edit partition: Partition, addresses: Addresses) {
  proved require addresses.are_for(partition.requests)
  claim partition.requests == old partition.requests and partition.rule == old partition.rule
  claim every stream: Stream {
    if is_missed(stream, partition) {
      leads_to_repeats(stream.members[0], partition.requests, partition.rule)
    }
  }

  // For each request, at most how many steps could follow it, counting no further than `min_steps`.
  var prospects = List<Size>.filled(partition.requests.size, partition.rule.min_steps)
  for start in 0..partition.requests.size {
    // This is why a start with poor prospects can be skipped.
    invariant are_upper_bounds(prospects, partition)
    invariant every stream: Stream {
      if is_missed(stream, partition) and stream.members[0] < start {
        leads_to_repeats(stream.members[0], partition.requests, partition.rule)
      }
    }

    while run_from(partition, addresses, start, edit prospects) is some(members) {
      // If another stream has the better right to these requests, `start` is tried again without
      // them.
      chosen = stream_joined(partition, addresses, members) else members
      is_declared = partition.declare(Stream { pattern: :sequential, members: chosen })

      // So each turn leaves fewer random requests, and the loop ends.
      prove is_declared
    }
  }
}

// A run from `start` that's long enough, and isn't put down to chance.
fn run_from(
  partition: Partition,
  addresses: Addresses,
  start: Size,
  edit prospects: List<Size>,
) -> List<Size>? {
  proved require addresses.are_for(partition.requests) and start < partition.requests.size
  proved require are_upper_bounds(prospects, partition)
  claim are_upper_bounds(prospects, partition)
  claim match result {
    some(members) => is_free_run(members, partition) and members.size > partition.rule.min_steps
    none => every stream: Stream {
      if is_missed(stream, partition) and stream.members[0] == start {
        leads_to_repeats(start, partition.requests, partition.rule)
      }
    }
  }

  min_steps = partition.rule.min_steps
  if not partition.is_random(start) or prospects[start] < min_steps { return none }
  var members = extended(partition, addresses, [start])
  if members.size == 1 { return none }

  // A stray request may have led it into a dead end.
  if members.size <= min_steps {
    shortest = try backtrack_from(partition, addresses, start, edit prospects)
    members = extended(partition, addresses, shortest)
  }

  proof repeats_are_reached(members, partition)
  if chance.is_by_chance(partition, addresses, members) { none } else { members }
}

// A run that starts with stray requests may join a later stream partway. That shows where the
// length changes, and at least as many requests of the new length lead up to the same place.
fn stream_joined(partition: Partition, addresses: Addresses, members: [Size]) -> List<Size>? {
  proved require addresses.are_for(partition.requests) and members.size > partition.rule.min_steps
  claim if result is some(joined) {
    is_free_run(joined, partition) and joined.size > partition.rule.min_steps
  }

  requests = partition.requests[..]
  for joint in 1..=partition.rule.min_steps {
    if requests[members[joint]].length == requests[members[joint - 1]].length { continue }
    backward = runs.follow(members[joint], position => step_back(partition, addresses, position))
    first = backward[backward.size - 1]
    if backward.size <= joint or not partition.is_random(first) { continue }
    joined = extended(partition, addresses, [first])
    if joined.size > partition.rule.min_steps
        and not chance.is_by_chance(partition, addresses, joined) {
      return joined
    }
  }

  none
}

// A random request that has this one's length, and ends just where it starts.
fn step_back(partition: Partition, addresses: Addresses, position: Size) -> Size? {
  (requests, rule) = (partition.requests[..], partition.rule)
  next = requests[position]
  addresses.find_before(position, rule.reach, next.address - next.length, last => {
    partition.is_random(last)
      and requests[last].length == next.length
      and rule.fits(:sequential, requests[last], next)
  })
}

// Takes steps for as long as there are any.
fn extended(partition: Partition, addresses: Addresses, take members: List<Size>) -> List<Size> {
  proved require addresses.are_for(partition.requests) and is_free_run(members, partition)
  claim is_free_run(result, partition)
    and result.size >= old members.size
    and result[0] == (old members)[0]
  claim is_dead_end(result[result.size - 1], partition)

  while best_step(partition, addresses, members[members.size - 1]) is some(next) {
    members.push(next)
  }

  members
}

// Any run from `start` that has just enough steps, found by backing out of dead ends. It lowers
// their `prospects`, so that they aren't explored again.
fn backtrack_from(
  partition: Partition,
  addresses: Addresses,
  start: Size,
  edit prospects: List<Size>,
) -> List<Size>? {
  proved require addresses.are_for(partition.requests) and is_free_run([start], partition)
  proved require are_upper_bounds(prospects, partition)
  claim are_upper_bounds(prospects, partition)
  claim match result {
    some(run) =>
      is_free_run(run, partition) and run[0] == start and run.size > partition.rule.min_steps
    none => prospects[start] < partition.rule.min_steps
  }

  min_steps = partition.rule.min_steps
  var members: List<Size> = [start]
  while members.size <= min_steps {
    invariant if members.size == 0 {
      prospects[start] < min_steps
    } else {
      is_free_run(members, partition) and members[0] == start
    }

    last = try members.last()
    best = most_promising_step(partition, addresses, last, prospects)
    if best is some(next) and members.size + prospects[next] >= min_steps {
      members.push(next)
    } else {
      prospects[last] = if best is some(next) { prospects[next] + 1 } else { 0 }
      _ = members.pop()
    }
  }

  members
}

fn most_promising_step(
  partition: Partition,
  addresses: Addresses,
  position: Size,
  prospects: [Size],
) -> Size? {
  proved require addresses.are_for(partition.requests)
    and position < partition.requests.size
    and prospects.size == partition.requests.size
  claim match result {
    some(chosen) => is_free_step(position, chosen, partition) and every next: Size {
      if is_free_step(position, next, partition) {
        prospects[chosen] >= min(prospects[next], partition.rule.min_steps)
      }
    }
    none => is_dead_end(position, partition)
  }

  var best = try first_step(partition, addresses, position, _ => true)
  while prospects[best] < partition.rule.min_steps {
    best = first_step(partition, addresses, position, next => prospects[next] > prospects[best])
      else break
  }

  best
}

// Where streams cross, a stranger may ask for just the block that this stream wants next, or for
// one that's a skip beyond it. So the soonest request that fits gives way to a later one for its
// own block or with no skip, if that one keeps the stream's length or if the soonest leads nowhere.
fn best_step(partition: Partition, addresses: Addresses, position: Size) -> Size? {
  proved require addresses.are_for(partition.requests)
  claim match result {
    some(next) => is_free_step(position, next, partition)
    none => is_dead_end(position, partition)
  }

  requests = partition.requests[..]
  soonest = try first_step(partition, addresses, position, _ => true)
  (last, address) = (requests[position], requests[soonest].address)
  if requests[soonest].length == last.length
      and (address == last.blocks().to or leads_on(partition, addresses, soonest)) {
    return soonest
  }

  places = [address, last.blocks().to]
  rival = first_step(partition, addresses, position, next => {
    next > soonest and places.has(requests[next].address)
  }) else return soonest

  alike = first_step(partition, addresses, position, next => {
    next >= rival and places.has(requests[next].address) and requests[next].length == last.length
  })

  if alike is not none { return alike }
  if leads_on(partition, addresses, soonest) { soonest } else { rival }
}

fn leads_on(partition: Partition, addresses: Addresses, position: Size) -> Bool {
  proved require addresses.are_for(partition.requests)

  first_step(partition, addresses, position, _ => true) is not none
}

fn first_step(
  partition: Partition,
  addresses: Addresses,
  position: Size,
  is_wanted: fn(Size) -> Bool,
) -> Size? {
  proved require addresses.are_for(partition.requests)
  claim match result {
    some(next) => is_free_step(position, next, partition) and is_wanted(next)
    none => every next: Size {
      if is_free_step(position, next, partition) { not is_wanted(next) }
    }
  }

  (requests, rule) = (partition.requests[..], partition.rule)
  last = requests[position]
  addresses.find_near(position, rule.reach, last.blocks().to, rule.max_skip, next => {
    is_wanted(next) and partition.is_random(next) and rule.fits(:sequential, last, requests[next])
  })
}
