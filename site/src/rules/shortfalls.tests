import random { Rng }
import ./request { Request, microsecond }
import ./runs
import ./streams { Stream }

// Scans with gaps, pauses and repeats, which share their blocks. One stream has been taken out.
fn draw_partition(edit rng: Rng) -> Partition {
  var requests = List<Request>(), places = [0; 3], time = 0
  for _ in 0..rng.between(1, 80) {
    reader = rng.below(3)
    places[reader] += [1, 1, 1, 1, 0, 2][rng.below(6)]
    time += rng.below(3) * microsecond
    requests.push(Request {
      time,
      address: 4 * places[reader],
      length: 1,
      operation: if rng.chance(0.1) { :read } else { :write },
    })
  }

  rule = Rule {
    min_steps: rng.between(2, 12),
    reach: [1, 3, 8, 512][rng.below(4)],
    max_pause: if rng.chance(0.5) { some(rng.between(1, 8) * microsecond) } else { none },
  }

  var partition = Partition(requests, rule)
  members = runs.follow(0, from => {
    partition.random_positions().first_where(to => is_step(partition, 4, from, to))
  })

  _ = partition.declare(Stream { pattern: :strided(4), members })
  partition
}

fn is_step(partition: Partition, stride: Int, from: Size, to: Size) -> Bool {
  partition.is_random(from)
    and partition.is_random(to)
    and partition.rule.allows_step(partition.requests, :strided(stride), from, to)
}

// For each request, the most steps that any run of random requests takes from it.
fn most_steps(partition: Partition, stride: Int) -> List<Int> {
  var steps = List.filled(partition.requests.size, 0)
  for from in reverse 0..steps.size {
    for to in from..steps.size {
      if is_step(partition, stride, from, to) { steps[from] = max(steps[from], steps[to] + 1) }
    }
  }

  steps
}

test "once a stride is measured, just the requests with too few steps are ruled out" (seed: u32) {
  var rng = random.new(seed), shortfalls = Shortfalls()
  partition = draw_partition(edit rng)
  for stride in [4, 8, 12] { shortfalls.add_waste(partition, stride, 1000) }
  for stride in [4, 8, 12] {
    for start, steps in most_steps(partition, stride) {
      expect shortfalls.rule_out(start, stride) == (steps < partition.rule.min_steps)
    }
  }
}

test "a stride isn't judged by another that shares its slot" {
  wider = 4 + slot_count
  requests = List.filled_by(9, i => Request { time: i, address: wider * i, length: 1 })
  partition = Partition(requests, Rule {})
  var shortfalls = Shortfalls()
  shortfalls.add_waste(partition, 4, 1000)
  expect shortfalls.rule_out(0, 4) and not shortfalls.rule_out(0, wider)
  shortfalls.add_waste(partition, wider, 1000)
  expect shortfalls.rule_out(1, wider) and not shortfalls.rule_out(0, wider)
}
