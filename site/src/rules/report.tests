import ./samples { Small, from_small }
import ./search
import ./streams { Rule }

fn report_on(requests: List<Request>, area: Area) -> Report {
  measure(search.untangle(requests, Rule { min_steps: 2 }), rewrites.find_rewrites(requests), area)
}

const trace: List<Request> = [
  Request { time: 0, address: 0, length: 10, latency: 15 },
  Request { time: 10, address: 10, length: 10, latency: 10 },
  Request { time: 12, address: 500, length: 8, latency: 8, operation: :read },
  Request { time: 20, address: 20, length: 10, latency: 5 },
  Request { time: 22, address: 12, length: 10, latency: 2, operation: :read },
  Request { time: 30, address: 8, length: 20, latency: 1 },
]

expect area_around([]) is none

expect area_around(trace[1..])
  == Area { times: Span { from: 10, to: 31 }, addresses: Span { from: 8, to: 508 } }

test "a box that cuts through requests counts only what's inside it" {
  report =
    report_on(trace, Area { times: Span { from: 10, to: 30 }, addresses: Span { from: 5, to: 25 } })
  expect report.census
    == Census { reads: 1, writes: 2, random: 1, shares: [Share { stream: 0, requests: 2 }] }
  expect (report.blocks_moved, report.blocks_written, report.distinct_blocks) == (25, 15, 15)

  // The first request is still in flight when the box begins.
  expect (report.depth.mean, report.depth.peak) == (1.1, 2)
  expect (report.drive_depth.mean, report.drive_depth.peak) == (1.5, 3)

  // The last request is after the box, but it overwrites what was written inside it.
  expect (report.rewriting.blocks, report.rewriting.soonest, report.rewriting.median)
    == (15, 10, 20)
}

test "an empty box reports nothing" {
  report = report_on(trace, Area {
    times: Span { from: 0, to: 40 },
    addresses: Span { from: 30, to: 500 },
  })

  expect report.census == Census {} and report.distinct_blocks == 0 and report.depth.peak == 0
}

test "the streams and the random remainder add up to the whole trace" (smalls: List<Small>) {
  requests = from_small(smalls)
  whole = area_around(requests) else return
  census = report_on(requests, whole).census
  expect census.total() == requests.size
  expect census.random + census.shares.sum(share => share.requests) == requests.size
}
