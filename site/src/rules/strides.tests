import random { Rng }
import ./remainder
import ./request { Operation, Request, microsecond }
import ./samples { at_addresses, scan }
import ./search { untangle }
import ./streams { Partition, Pattern, Rule, Stream }

// Each stream's size and pattern, largest first, and then how many requests are random.
fn census(requests: [Request], rule: Rule = Rule {}) -> (List<(Int, Pattern)>, Int) {
  partition = untangle(requests.sorted_by(request => request.time), rule)
  sizes: List<(Int, Pattern)> =
    partition.streams.map(stream => (stream.members.size, stream.pattern))
  (sizes.sorted_by(((size, _)) => -size), partition.owners.count(owner => owner is none))
}

test "a scan keeps its stride after a missing request" {
  requests = scan(200, without: [4])
  expect census(requests) == ([(195, :strided(64))], 4)
  expect census(requests, rule: Rule { min_steps: 3 })
    == ([(195, :strided(64)), (4, :strided(64))], 0)
}

test "a missing request ends a stream" {
  expect census(scan(200, without: [50, 54])) == ([(145, :strided(64)), (50, :strided(64))], 3)
}

test "the stretch before a gap is a stream only if it has enough steps" {
  expect census(scan(200, without: [8])) == ([(191, :strided(64))], 8)
  expect census(scan(200, without: [9])) == ([(190, :strided(64)), (9, :strided(64))], 0)
}

test "interleaved scans with gaps each keep their stride" {
  reads = scan(200, without: [7], first: 10_000_000, stride: 100, delay: 5, operation: :read)
  expect census(scan(200, without: [4]) + reads)
    == ([(195, :strided(64)), (192, :strided(100))], 11)
}

test "a wider stream that starts earlier stops short of a finer one's first request" {
  requests = scan(140, without: List.filled_by(20, i => 2 * i + 1))
  expect census(requests) == ([(100, :strided(64)), (20, :strided(128))], 0)
  expect untangle(requests, Rule {}).streams.any(stream => {
    stream.members.size == 100 and requests[stream.members[0]].address == 2560
  })
}

test "stretches that are too short can make streams with each other" {
  requests = scan(10_000, without: List.filled_by(200, i => i / 2 * 100 + i % 2 * 4))
  expect census(requests)
    == (
      List.filled(3, (100, Pattern.strided(6400))) + List.filled(100, (95, Pattern.strided(64))),
      0,
    )
}

test "under a longer rule, the leftovers of a scan make a wider stream that's numbered first" {
  requests = scan(100, without: [19, 39, 59], pace: 100, operation: :read)
  rule = Rule { min_steps: 20 }
  found = untangle(requests, rule).streams.map(stream => {
    (stream.pattern, stream.members.map(member => requests[member].address / 64))
  })

  expect found == [
    (:strided(128), List.filled_by(30, i => 2 * i)),
    (:strided(64), List.filled_by(40, i => 60 + i)),
  ]
  expect census(requests, rule: rule).1 == 27
}

test "a wider stream with its own requests is found in the same region" {
  wider = scan(60, first: 16, stride: 192, pace: 30, delay: 5)
  expect census(scan(200) + wider) == ([(200, :strided(64)), (60, :strided(192))], 0)
}

// Scans that lose requests and share a region. No address is asked for twice, so that no streams
// can swap, and no run can be put down to chance.
fn lossy_scans(edit rng: Rng) -> List<Request> {
  var requests = List<Request>()
  for _ in 0..rng.between(1, 4) {
    count = rng.between(5, 60)
    more = scan(
      count,
      without: List.filled_by(rng.below(count / 2), _ => rng.below(count)),
      first: 4 * rng.below(100),
      stride: [1, 2, 4, 8, 12, 16, 24, 31, 32, 64, 100, 192][rng.below(12)],
      pace: rng.between(1, 10),
      delay: rng.below(100),
      operation: if rng.chance(0.25) { :read } else { :write },
    )

    requests += more.filter(request => not requests.any(other => other.address == request.address))
  }

  requests.sorted_by(request => request.time)
}

fn pattern_at(partition: Partition, position: Size) -> Pattern? {
  partition.streams[try partition.owners[position]].pattern
}

// Every stretch at this stride, among the requests that it has a right to. Those are the random
// ones, and the ones in streams at this stride or at a multiple of it.
fn stretches(partition: Partition, stride: Int) -> List<List<Size>> {
  var found = List<List<Size>>(), waiting = Map<(Operation, Int), Size>()
  for position, request in partition.requests {
    pattern = pattern_at(partition, position) else Pattern.strided(stride)
    if not (pattern is :strided(other) and other % stride == 0) { continue }
    var id = found.size
    if waiting.get((request.operation, request.address)) is some(earlier)
        and found[earlier].any(member => {
          position - member <= partition.rule.reach
            and not remainder.is_too_late(partition.requests[member], request, partition.rule)
        }) {
      id = earlier
    } else {
      found.push([])
    }

    found[id].push(position)
    waiting[(request.operation, request.address + stride)] = id
  }

  found
}

fn draw_rule(edit rng: Rng, limits_pauses: Bool) -> Rule {
  Rule {
    min_steps: rng.between(2, 14),
    reach: [1, 3, 8, 40, 512, 4096][rng.below(6)],
    max_skip: [0, 0, 8][rng.below(3)],
    max_stride: [32, 100, 65_536, (1 << 48) - 1][rng.below(4)],
    max_pause: if limits_pauses { some(rng.between(1, 20) * microsecond) } else { none },
  }
}

test "a stretch with enough steps is one whole stream, and no multiple has any of it" (seed: u32) {
  var rng = random.new(seed)
  rule = draw_rule(edit rng, each(false, true))
  partition = untangle(lossy_scans(edit rng), rule)
  for stride in 1..=min(rule.max_stride, 400) {
    for members in stretches(partition, stride) {
      if members.size > rule.min_steps {
        expect partition.streams.has(Stream { pattern: :strided(stride), members })
      }
    }
  }
}

test "runs that are just too short don't hide a stretch that has enough steps" (seed: u32) {
  var rng = random.new(seed)
  rule = Rule { ..draw_rule(edit rng, each(false, true)), min_steps: rng.between(9, 30) }
  requests = scan(200, without: List.filled_by(rng.between(5, 25), _ => rng.below(200)), pace: 2)
  partition = untangle(requests, rule)
  for stride in 64..=min(rule.max_stride, 1500) by 64 {
    for members in stretches(partition, stride) {
      if members.size > rule.min_steps {
        expect partition.streams.has(Stream { pattern: :strided(stride), members })
      }
    }
  }
}

// Up to four scans that keep meeting at the same addresses, as they cross, follow and overtake.
fn meeting_scans(edit rng: Rng) -> List<Request> {
  var requests = List<Request>()
  for _ in 0..rng.between(2, 4) {
    count = rng.between(5, 50)
    requests += scan(
      count,
      without: List.filled_by(rng.below(count / 4), _ => rng.below(count)),
      first: 16 * rng.below(8),
      stride: [16, 16, 32, 48, 64][rng.below(5)],
      pace: rng.between(1, 10),
      delay: rng.below(60),
      operation: if rng.chance(0.1) { :read } else { :write },
    )
  }

  requests.sorted_by(request => request.time)
}

test "scans that repeat each other's addresses leave no stream in the remainder" (seed: u32) {
  var rng = random.new(seed)
  rule = draw_rule(edit rng, each(false, true))
  partition = untangle(meeting_scans(edit rng), rule)
  for stride in 16..=min(rule.max_stride, 400) by 16 {
    expect remainder.longest_strided(partition, stride) < rule.min_steps
  }
}

test "a stream's second request needn't be the soonest, if that one leads nowhere" {
  requests = at_addresses([0, 100, 100, 7, 200])
  expect untangle(requests, Rule { min_steps: 2, reach: 2 }).streams
    == [Stream { pattern: :strided(100), members: [0, 2, 4] }]
}

// Copies of a fifth of these requests, which come a little early.
fn early_copies(requests: [Request], edit rng: Rng) -> List<Request> {
  early = requests.filter(request => request.time >= 15 * microsecond and rng.chance(0.2))
  early.map(request => Request { ..request, time: request.time - 15 * microsecond })
}

test "a scan whose blocks are often asked for just ahead of it is still whole" (seed: u32) {
  var rng = random.new(seed)
  (count, gap) = (rng.between(30, 250), rng.between(1, 8))
  requests = scan(count, without: [gap])
  early = early_copies(requests, edit rng)

  // A copy of the second request after the gap can start the stream ahead of the first.
  copied = early.map(request => request.address / 64)
  overtaken = Int(copied.has(gap + 2) and not copied.has(gap + 1))
  expect census(requests + early).0[0] == (count - gap - 1 - overtaken, :strided(64))
}

test "a scan isn't dealt out among wider streams, even if it's put down to chance" (seed: u32) {
  var rng = random.new(seed)
  var requests = scan(rng.between(30, 250), without: [rng.between(1, 8)])

  // Eight sets of copies make the scan look like a hot region.
  early = early_copies(requests, edit rng)
  for _ in 0..each(1, 8) { requests += early }
  partition = untangle(requests.sorted_by(request => request.time), Rule {})

  // Once in thousands of seeds, the copies keep a wider stride among themselves.
  wider = partition.streams.filter(stream => stream.pattern != :strided(64))
  members = wider.flat_map(stream => stream.members.map(member => partition.requests[member]))
  expect members.filter(member => not early.any(other => other.address == member.address)) == []
}

test "two scans of the same blocks are both whole, whichever starts first" {
  ahead = scan(30, first: 64 * each(2, 3, 4), delay: each(0, 10))
  expect census(scan(30, delay: 5) + ahead) == ([(30, :strided(64)), (30, :strided(64))], 0)
}

test "a follower that was refused at first takes its first requests back" {
  // These make the follower's first address look hot, until the leader is taken out.
  repeats = scan(8, stride: 0, pace: 1, delay: 200)
  ahead = scan(30, first: 64 * 3, delay: 10)
  expect census(scan(30, delay: 5) + ahead + repeats)
    == ([(30, :strided(64)), (30, :strided(64))], 8)
}

test "a gap doesn't change the stride under the strictest rule" {
  expect census(scan(2600, without: [999]), rule: Rule { min_steps: 1000, reach: 4 })
    == ([(1600, :strided(64))], 999)
}

// A scan of 30 at this stride, and a later one of 21 at a stride of 64, share their middle request.
fn crossing(stride: Int) -> List<Request> {
  scan(30, first: 9000 - 15 * stride, stride: stride)
    + scan(21, without: [10], first: 9000 - 640, delay: 50)
}

test "the lower band of strides gets a shared request, and within a band the earlier stream" {
  expect census(crossing(129))
    == ([(21, :strided(64)), (15, :strided(129)), (14, :strided(129))], 0)
  expect census(crossing(127)) == ([(30, :strided(127)), (10, :strided(64)), (10, :strided(64))], 0)
}

test "chance runs at a finer stride don't break a scan that crosses their hot region" {
  var rng = random.new(1)
  hot = List.filled_by(4000, i => Request {
    time: i * microsecond,
    address: 6400 + 16 * rng.below(20),
    length: 8,
  })

  expect census(hot + scan(200, pace: 20)) == ([(200, :strided(64))], 4000)
}

test "strided streams are numbered in the order that they start" {
  requests = scan(10, stride: 1000) + scan(10, first: 50_000, delay: 200)
  expect untangle(requests, Rule {}).streams.map(stream => stream.pattern)
    == [:strided(1000), :strided(64)]
}
