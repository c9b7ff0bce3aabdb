import random { Rng }
import ./remainder
import ./request { Operation, Request }
import ./search { untangle }
import ./streams { Rule }

// Scans whose lengths and skips vary, and strays, all in one small region. No address is asked for
// more than four times, so that nothing may be put down to chance.
fn crowded_scans(edit rng: Rng) -> List<Request> {
  var drawn = List<Request>()
  for _ in 0..rng.between(1, 5) {
    var time = rng.below(100), address = rng.below(100)
    (pace, longest, skip) = (rng.between(1, 20), [1, 2, 8][rng.below(3)], [0, 0, 3][rng.below(3)])
    operation = if rng.chance(0.25) { Operation.read } else { :write }
    for _ in 0..rng.between(3, 50) {
      length = rng.between(1, longest)
      if not rng.chance(0.03) { drawn.push(Request { time, address, length, operation }) }
      time += rng.between(0, pace)
      address += length + rng.between(0, skip)
    }
  }

  for _ in 0..rng.below(60) {
    drawn.push(Request {
      time: rng.below(500),
      address: rng.below(300),
      length: rng.between(1, 40),
    })
  }

  var requests = List<Request>()
  for request in drawn.sorted_by(request => request.time) {
    if requests.count(other => remainder.is_repeat(other, request)) < 4 { requests.push(request) }
  }

  requests
}

test "no sequential stream is left in the remainder, whatever the rule" (seed: u32) {
  var rng = random.new(seed)
  rule = Rule {
    min_steps: rng.between(2, 14),
    reach: [1, 3, 8, 40, 512, 4096][rng.below(6)],
    max_skip: [0, 0, 1, 3, 8, 1000, (1 << 48) - 1][rng.below(7)],
    max_stride: [0, 65_536][rng.below(2)],
  }

  expect remainder.longest_sequential(untangle(crowded_scans(edit rng), rule)) < rule.min_steps
}
