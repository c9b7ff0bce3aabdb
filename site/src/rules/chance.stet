// Telling a real stream from a run that chance made in a hot region.
import ./addresses { Addresses }
import ./request { Request }
import ./streams { Partition }

// A longer run is taken to be real. That also limits the work that a rejected run can waste.
pub const longest_by_chance = 256
const steps_looked_ahead = 4

// This many readers of the same blocks are never taken for a hot region.
const most_readers = 4
const members_sampled = 9
const steps_looked_around = 32

// The least that it takes for an address to be called hot, as README.md promises it.
pub spec fn is_much_repeated(requests: [Request], wanted: Request) -> Bool {
  requests.count(other => other.address == wanted.address and other.operation == wanted.operation)
    > 4
}

// Among requests that fall at random on a few blocks, one can always pick out some that rise in
// order. It takes two signs to tell, since a reader that follows another shows the first as well.
pub fn is_by_chance(partition: Partition, addresses: Addresses, members: [Size]) -> Bool {
  // However the check is tuned, it never refuses a run that has its blocks nearly to itself.
  claim if result {
    any member in members {
      member < partition.requests.size
        and is_much_repeated(partition.requests, partition.requests[member])
    }
  }

  members.size <= longest_by_chance
    and is_often_out_of_turn(partition, addresses, members)
    and starts_in_hot_region(partition.requests, addresses, members)
}

// At most steps of a chance run, one of its next few addresses is asked for before its turn. For a
// lone stream that's rare, so one step in eight is enough.
fn is_often_out_of_turn(partition: Partition, addresses: Addresses, members: [Size]) -> Bool {
  var out_of_turn = 0
  for step in 2..members.size {
    coming = members[step..min(step + steps_looked_ahead, members.size)]
    out_of_turn += Int(coming.any(member => {
      is_asked_for_between(partition, addresses, member, members[step - 2], members[step - 1])
    }))

    if 8 * out_of_turn >= members.size - 1 { return true }
  }

  false
}

fn is_asked_for_between(
  partition: Partition,
  addresses: Addresses,
  member: Size,
  from: Size,
  to: Size,
) -> Bool {
  wanted = partition.requests[member]
  found = addresses.find_near(from, to - from, wanted.address, 0, position => {
    partition.is_random(position) and partition.requests[position].repeats(wanted)
  })

  found is not none
}

// Each reader asks for an address once, but a hot region asks again and again, about as often as a
// chance run there takes a step. A longer run needs more repeats, so more readers are allowed.
fn starts_in_hot_region(requests: [Request], addresses: Addresses, members: [Size]) -> Bool {
  around = steps_looked_around * (members[members.size - 1] - members[0]) / (members.size - 1)
  readers = (members.size / 2).clamp(most_readers, 2 * most_readers)
  members[..min(members.size, members_sampled)].any(member => {
    is_asked_for_more_than(readers, requests, addresses, member, around)
  })
}

// Counts the member and its repeats, from `around` positions before it to as many after.
fn is_asked_for_more_than(
  times: Int,
  requests: [Request],
  addresses: Addresses,
  member: Size,
  around: Size,
) -> Bool {
  claim member < requests.size
  claim if result {
    requests.count(other => other.repeats(requests[member])) > times
  }

  wanted = requests[member]
  var position: Size = max(member - around, 0)
  for found in Int(requests[position].repeats(wanted))..times + 1 {
    invariant position < requests.size
      and found <= requests[..position + 1].count(other => other.repeats(wanted))

    position = addresses.find_near(
      position,
      member + around - position,
      wanted.address,
      0,
      next => { requests[next].repeats(wanted) },
    ) else return false
  }

  true
}
