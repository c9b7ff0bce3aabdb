import ./request { Request }
import ./samples { at_addresses }
import ./search
import ./span { Span }
import ./streams { Rule }

test "the largest streams are the ones that are listed" {
  partition = search.untangle(at_addresses([0, 8, 16, 500, 600, 700, 800]), Rule { min_steps: 2 })
  area = Area { times: Span { from: 3, to: 7 }, addresses: Span { from: 500, to: 808 } }
  expect largest(partition, 1) == [
    Entry { stream: 1, pattern: :strided(100), operation: :write, requests: 4, blocks: 32, area },
  ]
  expect largest(partition, 9).map(entry => entry.stream) == [1, 0]
}

test "a stream's blocks add up its own lengths" {
  requests: List<Request> = [(0, 8), (8, 1), (500, 70), (9, 30)].map(((address, length)) => {
    Request { time: 0, address, length, operation: :read }
  })

  entries = largest(search.untangle(requests, Rule { min_steps: 2 }), 9)
  expect entries.map(entry => (entry.blocks, entry.operation)) == [(39, :read)]
}
