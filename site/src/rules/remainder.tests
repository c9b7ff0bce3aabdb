// A slow, plain look for streams that the search left among the random requests. It's written from
// README.md, and uses none of the search's helpers.
import ./request { Request }
import ./streams { Partition, Rule }

// The most steps that any sequential run of random requests takes.
pub fn longest_sequential(partition: Partition) -> Int {
  requests = partition.requests[..]
  longest_run(partition, (from, to) => {
    skipped = requests[to].address - requests[from].address - requests[from].length
    0 <= skipped <= partition.rule.max_skip
  })
}

// The same at one stride. There, a step takes the soonest request for its block.
pub fn longest_strided(partition: Partition, stride: Int) -> Int {
  requests = partition.requests[..]
  longest_run(partition, (from, to) => {
    requests[to].address == requests[from].address + stride
      and not requests[from..to].any(sooner => is_repeat(sooner, requests[to]))
  })
}

pub fn is_repeat(one: Request, other: Request) -> Bool {
  one.address == other.address and one.operation == other.operation
}

pub fn is_too_late(last: Request, next: Request, rule: Rule) -> Bool {
  next.time > last.time + (rule.max_pause else return false)
}

fn longest_run(partition: Partition, is_step: fn(Size, Size) -> Bool) -> Int {
  (requests, owners) = (partition.requests[..], partition.owners[..])
  var steps_to = List.filled(requests.size, 0)
  for from in 0..requests.size {
    if owners[from] is not none { continue }
    for to in from + 1..min(from + partition.rule.reach + 1, requests.size) {
      if owners[to] is not none or requests[to].operation != requests[from].operation { continue }
      if is_too_late(requests[from], requests[to], partition.rule) { continue }
      if is_step(from, to) { steps_to[to] = max(steps_to[to], steps_to[from] + 1) }
    }
  }

  steps_to.max() else 0
}
