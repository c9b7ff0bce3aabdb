import random
import ./request { Address, Length }
import ./samples { Small, at_addresses, from_small }
import ./streams { Pattern }

const three_steps = Rule { min_steps: 3 }

fn found(requests: List<Request>, rule: Rule = three_steps) -> List<(Pattern, List<Size>)> {
  untangle(requests, rule).streams.map(stream => (stream.pattern, stream.members))
}

expect found([]) == []

test "interleaved streams are pulled apart, and the rest is random" {
  partition = untangle(at_addresses([0, 5000, 8, 777, 5100, 16, 5200, 24, 31, 5300]), three_steps)
  expect partition.streams.map(stream => stream.pattern) == [:sequential, :strided(100)]
  expect partition.owners == [0, 1, 0, none, 1, 0, 1, 0, none, 1]
}

test "a run that's one step short stays random" {
  stride = each(8, 100)
  expect found(at_addresses([0, stride, 2 * stride])) == []
  expect found(at_addresses([0, stride, 2 * stride, 3 * stride])).size == 1
}

test "steps that fit but aren't consecutive don't add up" {
  expect found(at_addresses([0, 8, 16, 1000, 1008, 1016])) == []
}

fn with_lengths(pairs: [(Address, Length)]) -> List<Request> {
  pairs.map(((address, length)) => Request { time: 0, address, length })
}

test "a sequential stream's lengths may vary" {
  expect found(with_lengths([(0, 8), (8, 64), (72, 1), (73, 8)])) == [(:sequential, [0, 1, 2, 3])]
}

test "streams that cross at one block don't swap their ends" {
  requests =
    with_lengths([(84, 8), (60, 20), (92, 8), (80, 20), (100, 20), (100, 8), (120, 20), (108, 8)])
  expect found(requests) == [(:sequential, [0, 2, 5, 7]), (:sequential, [1, 3, 4, 6])]
}

test "a stray request for a stream's next block doesn't cut it short" {
  expect found(with_lengths([(0, 8), (8, 16), (24, 1), (24, 4), (28, 8)]))
    == [(:sequential, [0, 1, 3, 4])]
}

test "a stray request that leads nowhere doesn't hide a stream" {
  // The stray is a skip away, or has the stream's length but leaves the next step out of reach.
  expect found(with_lengths([(0, 8), (8, 8), (17, 99), (16, 8), (24, 8)]), rule: Rule {
    ..three_steps,
    max_skip: 1,
  }) == [(:sequential, [0, 1, 3, 4])]

  expect found(at_addresses([0, 8, 16, 16, 999, 24]), rule: Rule { ..three_steps, reach: 2 })
    == [(:sequential, [0, 1, 3, 5])]

  // This one goes on for a step of its own.
  expect found(with_lengths([(0, 8), (8, 1), (9, 50), (8, 4), (12, 8), (20, 8)]))
    == [(:sequential, [0, 3, 4, 5])]
}

test "a stray request that's a skip away doesn't cut a stream in two" {
  stray = each((35, 99), (35, 8))
  requests =
    with_lengths([(0, 8), (8, 8), (16, 8), (24, 8), stray, (32, 8), (40, 8), (48, 8), (56, 8)])
  expect found(requests, rule: Rule { ..three_steps, max_skip: 4 })
    == [(:sequential, [0, 1, 2, 3, 5, 6, 7, 8])]
}

test "an earlier stray request that ends in the middle of a stream doesn't take the rest of it" {
  requests = with_lengths([(23, 1), (0, 8), (8, 8), (16, 8), (24, 8), (32, 8), (40, 8), (48, 8)])
  expect found(requests) == [(:sequential, [1, 2, 3, 4, 5, 6, 7])]
}

test "a stream whose lengths grow doesn't give up its first requests to a shorter one" {
  requests = with_lengths([(100, 4), (104, 8), (96, 16), (112, 16), (128, 16), (144, 16)])
  expect found(requests) == [(:sequential, [0, 1, 3, 4, 5])]
}

test "two readers of the same blocks are two streams" {
  expect found(at_addresses([0, 8, 0, 16, 8, 24, 16, 24]))
    == [(:sequential, [0, 1, 3, 5]), (:sequential, [2, 4, 6, 7])]
}

test "a step may be as far away as the reach, and no further" {
  stride = each(8, 100)
  var requests = at_addresses([0, stride, 2 * stride, 3 * stride])
  requests.insert(each(1, 2, 3), Request { time: 0, address: 9999, length: 1 })
  expect found(requests, rule: Rule { ..three_steps, reach: 2 }).size == 1
  expect found(requests, rule: Rule { ..three_steps, reach: 1 }) == []
}

test "a stray request doesn't steal every third request of a stream" {
  requests = at_addresses([700] + List.filled_by(12, step => 1000 + 100 * step))
  expect found(requests) == [(:strided(100), List.filled_by(12, step => step + 1))]
}

test "streams are found whole, however they're shuffled together" (seed: u16) {
  var rng = random.new(seed), taken = [0; 4]
  var sources = List.filled_by(80, i => i % 4)
  rng.shuffle(edit sources)
  var requests = List<Request>()
  for time, source in sources {
    address = source * 1_000_000 + taken[source] * [8, 8, 24, 1000][source]
    requests.push(Request { time, address, length: 8 })
    taken[source] += 1
  }

  partition = untangle(requests, Rule {})
  expect partition.streams.map(stream => stream.members.size) == [20, 20, 20, 20]
  for stream in partition.streams {
    expect stream.members.all(member => sources[member] == sources[stream.members[0]])
  }
}

test "no stream stops while a random request would continue it" (smalls: List<Small>) {
  rule = Rule { min_steps: 2, reach: 6, max_skip: each(0, 2) }
  partition = untangle(from_small(smalls), rule)
  for stream in partition.streams {
    last = stream.members[stream.members.size - 1]
    for next in 0..smalls.size {
      expect not (partition.is_random(next)
        and rule.allows_step(partition.requests, stream.pattern, last, next))
    }
  }
}

test "addresses that match only in their low 32 bits aren't confused" {
  edge = 1 << 32
  expect found(at_addresses([edge - 16, edge - 8, 0, edge, edge + 8]))
    == [(:sequential, [0, 1, 3, 4])]
  far_apart = at_addresses([0, edge + 1, 2 * edge + 2, 3 * edge + 3])
  expect found(far_apart) == []
  expect found(far_apart, rule: Rule { ..three_steps, max_stride: 2 * edge }).size == 1
}

test "writes at random to a few places are nearly all left as random" {
  var rng = random.new(1)
  (places, spacing) = (each(20, 50, 200), each(8, 16))
  partition =
    untangle(at_addresses(List.filled_by(5000, _ => spacing * rng.below(places))), Rule {})
  expect partition.owners.count(owner => owner is none) >= 4900
}

test "a reader that's always a little behind another is still a stream" {
  lag = each(1, 2, 3)
  partition = untangle(at_addresses(List.filled_by(60, i => 8 * (i / 2 + lag * (i % 2)))), Rule {})
  expect partition.streams.size == 2 and not partition.owners.has(none)
}
