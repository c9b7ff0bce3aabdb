import ./samples { Small, from_small }

fn rewrite(writer: Size, from: Size, to: Size, delay: Int) -> Rewrite {
  Rewrite { writer, blocks: Span { from, to }, delay }
}

test "a write is overwritten a piece at a time, and a read changes nothing" {
  requests = [
    Request { time: 0, address: 0, length: 30 },
    Request { time: 3, address: 0, length: 30, operation: :read },
    Request { time: 5, address: 10, length: 10 },
    Request { time: 12, address: 15, length: 20 },
  ]

  expect find_rewrites(requests)
    == [rewrite(0, 10, 20, 5), rewrite(2, 15, 20, 7), rewrite(0, 20, 30, 12)]
}

test "it agrees with remembering each block's last writer" (smalls: List<Small>) {
  requests = from_small(smalls)
  var last_writers = Map<Int, Size>(), expected = List<(Int, Int, Int)>()
  for position, request in requests {
    if request.operation == :read { continue }
    for block in request.address..request.address + request.length {
      if last_writers.get(block) is some(writer) {
        expected.push((writer, block, request.time - requests[writer].time))
      }

      last_writers[block] = position
    }
  }

  var found = List<(Int, Int, Int)>()
  for piece in find_rewrites(requests) {
    for block in piece.blocks.from..piece.blocks.to {
      found.push((piece.writer, block, piece.delay))
    }
  }

  expect found.sorted() == expected.sorted()
}

test "the median goes by blocks, and not by requests" {
  summary = summarize([
    rewrite(0, 0, 100, 2 * second),
    rewrite(1, 0, 8, 5),
    rewrite(2, 96, 104, millisecond),
  ])
  expect summary == Rewriting {
    blocks: 116,
    distinct_blocks: 104,
    soonest: 5,
    median: 2 * second,
    blocks_by_band: [8, 8, 0, 0, 100, 0],
  }
}

expect summarize([]).median is none
expect summarize([rewrite(0, 0, 8, 9), rewrite(1, 8, 16, 4)]).median == 4
expect band_of(10 * second - 1) == :seconds and band_of(10 * second) == :longer
expect soonest_bands([rewrite(0, 0, 4, 5), rewrite(0, 4, 8, second)], 2) == [:instant, none]
