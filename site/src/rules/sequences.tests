import random { Rng }
import ./remainder
import ./request { Operation, Request, microsecond }
import ./samples { scan }
import ./search { untangle }
import ./streams { Rule }

// Scans whose lengths and skips vary, and strays, all in one small region. No address is asked for
// more than four times, so that nothing may be put down to chance.
fn crowded_scans(edit rng: Rng) -> List<Request> {
  var drawn = List<Request>()
  for _ in 0..rng.between(1, 5) {
    var time = rng.below(100) * microsecond, address = rng.below(100)
    (pace, longest, skip) = (rng.between(1, 20), [1, 2, 8][rng.below(3)], [0, 0, 3][rng.below(3)])
    operation = if rng.chance(0.25) { Operation.read } else { :write }
    for _ in 0..rng.between(3, 50) {
      length = rng.between(1, longest)
      if not rng.chance(0.03) { drawn.push(Request { time, address, length, operation }) }
      time += rng.between(0, pace) * microsecond
      address += length + rng.between(0, skip)
    }
  }

  for _ in 0..rng.below(60) {
    drawn.push(Request {
      time: rng.below(500) * microsecond,
      address: rng.below(300),
      length: rng.between(1, 40),
    })
  }

  var requests = List<Request>()
  for request in drawn.sorted_by(request => request.time) {
    if requests.count(other => remainder.is_repeat(other, request)) < 4 { requests.push(request) }
  }

  requests
}

test "no sequential stream is left in the remainder, whatever the rule" (seed: u32) {
  var rng = random.new(seed)
  rule = Rule {
    min_steps: rng.between(2, 14),
    reach: [1, 3, 8, 40, 512, 4096][rng.below(6)],
    max_skip: [0, 0, 1, 3, 8, 1000, (1 << 48) - 1][rng.below(7)],
    max_stride: [0, 65_536][rng.below(2)],
  }

  requests = crowded_scans(edit rng)
  expect remainder.longest_sequential(untangle(requests, rule)) < rule.min_steps

  limited = Rule { ..rule, max_pause: rng.between(1, 20) * microsecond }
  expect remainder.longest_sequential(untangle(requests, limited)) < rule.min_steps
}

const scan_length = 8

// Whether one stream has all of the scan's requests, which are known by their length.
fn is_scan_whole(requests: [Request], rule: Rule) -> Bool {
  partition = untangle(requests.sorted_by(request => request.time), rule)
  var owners = List<Size?>()
  for position, request in partition.requests {
    if request.length == scan_length { owners.push(partition.owners[position]) }
  }

  owners.all(owner => owner is not none and owner == owners[0])
}

// The reach is more than all the other requests, so that the scan keeps the rule.
fn draw_rule(edit rng: Rng) -> Rule {
  Rule {
    min_steps: rng.between(2, 14),
    reach: [512, 4096][rng.below(2)],
    max_skip: [0, 1, 8, 64, 1000, (1 << 48) - 1][rng.below(6)],
  }
}

test "a steady scan is whole among later requests of other lengths, whatever the skip" (seed: u32) {
  var rng = random.new(seed)
  count = rng.between(15, 60)
  var requests = scan(count, first: 1000, stride: scan_length)
  for other in crowded_scans(edit rng) {
    request = Request { ..other, time: other.time + microsecond, address: other.address + 1000 }

    // With the scan's own, no address is asked for more than four times.
    repeats = requests.count(earlier => remainder.is_repeat(earlier, request))
    if request.length != scan_length and repeats < 4 { requests.push(request) }
  }

  expect is_scan_whole(requests, draw_rule(edit rng))
}

test "a steady scan is whole, whichever lone requests come before it" (seed: u32) {
  var rng = random.new(seed)
  (rule, count) = (draw_rule(edit rng), rng.between(15, 60))

  // None of these continues another, so they make no run of their own.
  var strays = List<Request>()
  for time in 0..rng.between(1, 20) {
    stray = Request {
      time: time * microsecond,
      address: rng.between(950, 1000 + scan_length * count),
      length: [1, 4, 16, 40][rng.below(4)],
    }

    if not strays.any(
      other => other.address == stray.address or rule.fits(:sequential, other, stray)
    ) {
      strays.push(stray)
    }
  }

  expect is_scan_whole(strays + scan(count, first: 1000, stride: scan_length, delay: 20), rule)
}
