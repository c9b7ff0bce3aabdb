import random
import ./samples { Small, from_small }
import ./search
import ./streams { Rule }

fn report_on(requests: List<Request>, area: Area) -> Report {
  measure(search.untangle(requests, Rule { min_steps: 2 }), rewrites.find_rewrites(requests), area)
}

const trace: List<Request> = [
  Request { time: 0, address: 0, length: 10, latency: 15 },
  Request { time: 10, address: 10, length: 10, latency: 10 },
  Request { time: 12, address: 500, length: 8, latency: 8, operation: :read },
  Request { time: 20, address: 20, length: 10, latency: 5 },
  Request { time: 22, address: 12, length: 10, latency: 2, operation: :read },
  Request { time: 30, address: 8, length: 20, latency: 1 },
]

expect area_around([]) is none

expect area_around(trace[1..])
  == Area { times: Span { from: 10, to: 31 }, addresses: Span { from: 8, to: 508 } }

test "a box that cuts through requests counts only what's inside it" {
  report =
    report_on(trace, Area { times: Span { from: 10, to: 30 }, addresses: Span { from: 5, to: 25 } })
  expect report.census
    == Census { reads: 1, writes: 2, random: 1, shares: [Share { stream: 0, requests: 2 }] }
  expect (report.blocks_moved, report.blocks_written, report.distinct_blocks) == (25, 15, 15)

  // The first request is still in flight when the box begins.
  expect (report.depth.mean, report.depth.peak) == (1.1, 2)
  expect (report.drive_depth.mean, report.drive_depth.peak) == (1.5, 3)

  // The last request is after the box, but it overwrites what was written inside it.
  expect (report.rewriting.blocks, report.rewriting.soonest, report.rewriting.median)
    == (15, 10, 20)
}

test "the drive's depth takes in its first block and its last" {
  ends: List<Request> =
    [0, (1 << 48) - 1].map(address => Request { time: 0, address, length: 1, latency: 9 })
  report =
    report_on(ends, Area { times: Span { from: 0, to: 9 }, addresses: Span { from: 1, to: 2 } })
  expect (report.depth.peak, report.drive_depth.peak) == (0, 2)
}

test "an empty box reports nothing" {
  report = report_on(trace, Area {
    times: Span { from: 0, to: 40 },
    addresses: Span { from: 30, to: 500 },
  })

  expect report.census == Census {} and report.distinct_blocks == 0 and report.depth.peak == 0
}

test "the streams and the random remainder add up to the whole trace" (smalls: List<Small>) {
  requests = from_small(smalls)
  whole = area_around(requests) else return
  census = report_on(requests, whole).census
  expect census.total() == requests.size
  expect census.random + census.shares.sum(share => share.requests) == requests.size
}

// Each request's blocks that are in the box, one at a time, as its position and the block.
fn blocks_in(requests: [Request], area: Area) -> List<(Size, Int)> {
  var found = List<(Size, Int)>()
  for position, request in requests {
    if not (area.times.from <= request.time < area.times.to) { continue }
    for block in request.address..request.address + request.length {
      if area.addresses.from <= block < area.addresses.to { found.push((position, block)) }
    }
  }

  found
}

fn plain_census(partition: Partition, area: Area) -> Census {
  inside = Set.of(blocks_in(partition.requests, area).map(pair => pair.0))
  var census = Census { random: inside.size }
  for position in inside {
    match partition.requests[position].operation {
      :read => census.reads += 1
      :write => census.writes += 1
    }
  }

  for stream, found in partition.streams {
    requests = found.members.count(member => inside.has(member))
    if requests > 0 { census.shares.push(Share { stream, requests }) }
    census.random -= requests
  }

  census
}

// Counts what's in flight at every nanosecond. A box of up to 100 has a slice for each.
fn plain_depth(requests: [Request], times: Span, lowest: Int, highest: Int) -> Depth {
  counts = List.filled_by(times.to - times.from, i => requests.count(request => {
    request.time <= times.from + i < request.time + request.latency
      and request.address <= highest
      and request.address + request.length > lowest
  }))

  Depth {
    mean: F64(counts.sum()) / F64(counts.size),
    peak: counts.max() else 0,
    profile: counts.map(count => F64(count)),
  }
}

// Follows each block that was written in the box to its next write.
fn plain_rewriting(requests: [Request], area: Area) -> Rewriting {
  var delays = List<Int>(), rewritten = Set<Int>(), blocks_by_band = List.filled(6, 0)
  for (position, block) in blocks_in(requests, area) {
    if requests[position].operation == :read { continue }
    next = requests[position + 1..].first_where(later => {
      later.operation == :write and later.address <= block < later.address + later.length
    }) else continue

    delay = next.time - requests[position].time
    delays.push(delay)
    rewritten.add(block)
    blocks_by_band[("{delay}".size - 6).clamp(0, 5)] += 1
  }

  delays.sort()
  Rewriting {
    blocks: delays.size,
    distinct_blocks: rewritten.size,
    soonest: delays.first(),
    median: delays.get((delays.size - 1) / 2),
    blocks_by_band,
  }
}

// Times are whole ticks, so that they tie, and fall just on the box's edges and on the bands'.
fn draw_trace_and_box(seed: u32, tick: Int) -> (List<Request>, Area) {
  var rng = random.new(seed)
  requests = List.filled_by(rng.below(60), _ => Request {
    time: tick * rng.below(40),
    address: 2 * rng.below(20),
    length: rng.between(1, 10),
    operation: if rng.chance(0.3) { :read } else { :write },
    latency: tick * rng.below(12),
  })

  (start, lowest) = (tick * rng.below(40), rng.below(45))
  times = Span { from: start, to: start + tick * rng.between(1, 40) }
  addresses = Span { from: lowest, to: lowest + rng.between(1, 40) }
  (requests.sorted_by(request => request.time), Area { times, addresses })
}

test "any box's whole report agrees with counting each block and each instant" (seed: u32) {
  (requests, area) = draw_trace_and_box(seed, 1)
  touches = blocks_in(requests, area)
  expect report_on(requests, area) == Report {
    area,
    census: plain_census(search.untangle(requests, Rule { min_steps: 2 }), area),
    depth: plain_depth(requests, area.times, area.addresses.from, area.addresses.to - 1),
    drive_depth: plain_depth(requests, area.times, 0, 1000),
    blocks_moved: touches.size,
    blocks_written: touches.count(pair => requests[pair.0].operation == :write),
    distinct_blocks: Set.of(touches.map(pair => pair.1)).size,
    rewriting: plain_rewriting(requests, area),
  }
}

test "a box's rewrites fall in the right bands, from microseconds to a minute" (seed: u32) {
  (requests, area) = draw_trace_and_box(seed, each(100_000, 10_000_000, 1_000_000_000))
  expect report_on(requests, area).rewriting == plain_rewriting(requests, area)
}

test "a long box's depth is that of the same box in shorter ticks" (seed: u32) {
  ((brief, brief_area), (long, long_area)) =
    (draw_trace_and_box(seed, 1), draw_trace_and_box(seed, 1000))
  (expected, depth) = (report_on(brief, brief_area).depth, report_on(long, long_area).depth)
  expect (depth.mean, depth.peak) == (expected.mean, expected.peak)

  // Each of the 100 slices is the mean of its part of the box.
  ticks = expected.profile.size
  hundredths = expected.profile.flat_map(count => List.filled(100, count))
  expect depth.profile
    == List.filled_by(100, i => hundredths[ticks * i..ticks * (i + 1)].sum() / F64(ticks))
}
