// A limit on pauses ends a stream wherever it waits for longer.
import random { Rng }
import ./request { Request, microsecond, millisecond, second }
import ./samples { scan }
import ./search { untangle }
import ./streams { Pattern, Rule, Stream }

const one_millisecond = Rule { max_pause: millisecond }

fn sizes(requests: [Request], rule: Rule) -> List<Int> {
  untangle(requests, rule).streams.map(stream => stream.members.size)
}

test "a pause of exactly the limit doesn't cut a stream, and a nanosecond more does" {
  (stride, over) = (each(8, 64), each(0, 1))
  var later = scan(10, first: 10 * stride, stride: stride, pace: 100, delay: 1900)
  for edit request in later { request.time += over }
  expected: List<Int> = if over == 0 { [20] } else { [10, 10] }
  expect sizes(scan(10, stride: stride, pace: 100) + later, one_millisecond) == expected
}

test "a burst with too few steps is random, wherever it comes" {
  (stride, short) = (each(8, 64), each(0, 1, 2))
  var requests = List<Request>()
  for i in 0..3 {
    count = if i == short { 8 } else { 9 }
    requests += scan(count, first: stride * requests.size, stride: stride, delay: i * 1_000_000)
  }

  expect sizes(requests, Rule {}) == [26] and sizes(requests, one_millisecond) == [9, 9]
}

test "requests that a slow stream would have taken are free for a quicker one" {
  // Nine passes down the columns of a grid, whose rows are sequential.
  var requests = List<Request>()
  for i in 0..9 {
    requests += scan(12, first: 8 * i, stride: 1000, delay: i * 1_000_000)
  }

  expect sizes(requests, Rule {}) == List.filled(12, 9)
  expect untangle(requests, one_millisecond).streams.map(stream => stream.pattern)
    == List.filled(9, Pattern.strided(1000))
}

test "a stream that never pauses is whole, though it passes where another has stopped" {
  requests = scan(10, stride: 8) + scan(30, stride: 8, delay: 1_000_000)
  expect sizes(requests, one_millisecond) == [10, 30]
}

// Up to four scans, each in a region of its own, and each request's reader. Their latencies and
// their waits are on both sides of the limits that are drawn.
fn pausing_scans(edit rng: Rng) -> List<(Request, Pattern, Int)> {
  var drawn = List<(Request, Pattern, Int)>()
  for reader in 0..rng.between(1, 4) {
    (stride, longest_wait) = ([8, 8, 24, 64][rng.below(4)], rng.between(1, 12))
    pattern = if stride == 8 { Pattern.sequential } else { :strided(stride) }
    var time = 0
    for i in 0..rng.between(1, 60) {
      time += rng.between(0, longest_wait) * microsecond
      latency = rng.below(20) * microsecond
      address = 1_000_000 * reader + stride * i
      drawn.push((Request { time, address, length: 8, latency }, pattern, reader))
    }
  }

  drawn.sorted_by(((request, _, _)) => request.time)
}

test "the streams are just the bursts that have enough steps" (seed: u32) {
  var rng = random.new(seed)
  (drawn, limit) = (pausing_scans(edit rng), rng.between(1, 12) * microsecond)
  rule = Rule { min_steps: rng.between(2, 10), max_pause: limit }

  // For each reader, its latest burst and when that last issued a request.
  var bursts = List<Stream>(), latest = Map<Int, (Size, Int)>()
  for position, (request, pattern, reader) in drawn {
    var id = bursts.size
    if latest.get(reader) is some((last, issued)) and request.time - issued <= limit {
      id = last
    } else {
      bursts.push(Stream { pattern, members: [] })
    }

    bursts[id].members.push(position)
    latest[reader] = (id, request.time)
  }

  // Sequential streams are numbered first, and then by where they start.
  expected = bursts
    .filter(stream => stream.members.size > rule.min_steps)
    .sorted_by(stream => stream.pattern != :sequential)
  expect untangle(drawn.map(((request, _, _)) => request), rule).streams == expected
}

test "with no limit, even a pause of days changes nothing" (seed: u32) {
  var rng = random.new(seed)
  requests = pausing_scans(edit rng).map(((request, _, _)) => request)
  slowed = requests.map(request => Request { ..request, time: request.time * 5 * second })
  expect untangle(slowed, Rule {}).streams == untangle(requests, Rule {}).streams
}
