import ../rules/request { Request }
import ../rules/samples { Small, from_small }
import ../rules/search
import ../rules/streams { Rule }
import ./assumptions { Assumptions }
import ./pasted

test "what's written reads back the same, whichever units are chosen" (
  smalls: List<Small>,
  assumptions: Assumptions,
) {
  requests = from_small(smalls)
  whole = report.area_around(requests) else return
  csv = to_csv(search.untangle(requests, Rule { min_steps: 2 }), whole)
  expect pasted.read(csv, assumptions).map(drive => drive.requests)
    == [requests.map(request => Request { ..request, time: request.time - whole.times.from })]
}
