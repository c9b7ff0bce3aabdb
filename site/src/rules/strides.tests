import ./request { Operation, Request, microsecond }
import ./search { untangle }
import ./streams { Pattern, Rule }

// Requests of eight blocks, a stride apart. `pace` and `delay` are in microseconds.
fn scan(
  count: Int,
  without: [Int] = [],
  first: Int = 0,
  stride: Int = 64,
  pace: Int = 10,
  delay: Int = 0,
  operation: Operation = :write,
) -> List<Request> {
  List.filled_by(count, i => i).filter(i => not without.has(i)).map(i => Request {
    time: (delay + pace * i) * microsecond,
    address: first + stride * i,
    length: 8,
    operation,
  })
}

// Each stream's size and pattern, largest first, and then how many requests are random.
fn census(requests: [Request], rule: Rule = Rule {}) -> (List<(Int, Pattern)>, Int) {
  partition = untangle(requests.sorted_by(request => request.time), rule)
  sizes: List<(Int, Pattern)> =
    partition.streams.map(stream => (stream.members.size, stream.pattern))
  (sizes.sorted_by(((size, _)) => -size), partition.owners.count(owner => owner is none))
}

test "a scan keeps its stride after a missing request" {
  requests = scan(200, without: [4])
  expect census(requests) == ([(195, :strided(64))], 4)
  expect census(requests, rule: Rule { min_steps: 3 })
    == ([(195, :strided(64)), (4, :strided(64))], 0)
}

test "a missing request ends a stream" {
  expect census(scan(200, without: [50, 54])) == ([(145, :strided(64)), (50, :strided(64))], 3)
}

test "the stretch before a gap is a stream only if it has enough steps" {
  expect census(scan(200, without: [8])) == ([(191, :strided(64))], 8)
  expect census(scan(200, without: [9])) == ([(190, :strided(64)), (9, :strided(64))], 0)
}

test "interleaved scans with gaps each keep their stride" {
  reads = scan(200, without: [7], first: 10_000_000, stride: 100, delay: 5, operation: :read)
  expect census(scan(200, without: [4]) + reads)
    == ([(195, :strided(64)), (192, :strided(100))], 11)
}

test "a wider stream that starts earlier stops short of a finer one's first request" {
  requests = scan(140, without: List.filled_by(20, i => 2 * i + 1))
  expect census(requests) == ([(100, :strided(64)), (20, :strided(128))], 0)
  expect untangle(requests, Rule {}).streams.any(stream => {
    stream.members.size == 100 and requests[stream.members[0]].address == 2560
  })
}

test "stretches that are too short can make streams with each other" {
  requests = scan(10_000, without: List.filled_by(200, i => i / 2 * 100 + i % 2 * 4))
  expect census(requests)
    == (
      List.filled(3, (100, Pattern.strided(6400))) + List.filled(100, (95, Pattern.strided(64))),
      0,
    )
}

test "a wider stream with its own requests is found in the same region" {
  wider = scan(60, first: 16, stride: 192, pace: 30, delay: 5)
  expect census(scan(200) + wider) == ([(200, :strided(64)), (60, :strided(192))], 0)
}
