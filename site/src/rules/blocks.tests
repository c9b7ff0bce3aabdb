fn count(pairs: [(Size, Size)]) -> Int {
  count_distinct(pairs.map(((from, to)) => Span { from, to }))
}

expect count([]) == 0
expect count([(0, 8), (0, 8)]) == 8
expect count([(4, 12), (0, 8)]) == 12
expect count([(0, 8), (8, 16), (20, 21)]) == 17

// A short span inside a long one mustn't hide the long one's end from the next.
expect count([(0, 100), (10, 20), (90, 110)]) == 110

test "the count is the size of the set of blocks" (requests: List<(u8, u8)>) {
  var seen = Set<Int>()
  for (from, length) in requests {
    for block in Int(from)..Int(from) + length { seen.add(block) }
  }

  expect count(requests.map(((from, length)) => (Size(from), Size(from) + length))) == seen.size
}
