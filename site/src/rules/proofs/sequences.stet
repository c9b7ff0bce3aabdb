// What the proof that no sequential stream is missed needs.
part of sequences

spec fn is_free_step(from: Size, to: Size, partition: Partition) -> Bool {
  partition.rule.allows_step(partition.requests, :sequential, from, to)
    and partition.owners[to] is none
}

spec fn is_dead_end(position: Size, partition: Partition) -> Bool {
  every next: Size { not is_free_step(position, next, partition) }
}

spec fn is_free_run(members: [Size], partition: Partition) -> Bool {
  members.size > 0
    and (every member in members {
      member < partition.owners.size and partition.owners[member] is none
    })
    and every step in 1..members.size {
      partition.rule.allows_step(partition.requests, :sequential, members[step - 1], members[step])
    }
}

// No missed stream has more steps left after a member than its prospects say, up to the number that
// the rule asks for.
spec fn are_upper_bounds(prospects: [Size], partition: Partition) -> Bool {
  prospects.size == partition.requests.size and every stream: Stream {
    if is_missed(stream, partition) {
      every at, member in stream.members {
        prospects[member] >= min(stream.members.size - 1 - at, partition.rule.min_steps)
      }
    }
  }
}

proof fn repeats_are_reached(members: [Size], partition: Partition) {
  require is_free_run(members, partition)
  decreases members.size
  claim if any member in members {
    chance.is_much_repeated(partition.requests, partition.requests[member])
  } {
    leads_to_repeats(members[0], partition.requests, partition.rule)
  }

  if members.size > 1 { repeats_are_reached(members[1..], partition) }
}
