import ./samples { at_addresses }

const short_rule = Rule { min_steps: 2, reach: 2, max_stride: 100 }

fn accepts(
  requests: List<Request>,
  pattern: Pattern,
  members: List<Size>,
  rule: Rule = short_rule,
) -> Bool {
  var partition = Partition(requests, rule)
  partition.declare(Stream { pattern, members })
}

test "a stream needs as many steps as the rule asks for" {
  expect accepts(at_addresses([0, 8, 16]), :sequential, [0, 1, 2])
  expect not accepts(at_addresses([0, 8, 16]), :sequential, [0, 1])
  expect not accepts(at_addresses([0, 8, 16]), :sequential, [])
}

test "a sequential stream may skip only as much as the rule allows, and never overlaps" {
  lenient = Rule { ..short_rule, max_skip: 4 }
  expect not accepts(at_addresses([0, 8, 17]), :sequential, [0, 1, 2])
  expect accepts(at_addresses([0, 8, 20]), :sequential, [0, 1, 2], rule: lenient)
  expect not accepts(at_addresses([0, 8, 21]), :sequential, [0, 1, 2], rule: lenient)
  expect not accepts(at_addresses([0, 8, 15]), :sequential, [0, 1, 2], rule: lenient)
}

test "a stride is exact, goes forward, and has a limit" {
  expect accepts(at_addresses([0, 100, 200]), :strided(100), [0, 1, 2])
  expect not accepts(at_addresses([0, 100, 199]), :strided(100), [0, 1, 2])
  expect not accepts(at_addresses([0, 101, 202]), :strided(101), [0, 1, 2])
  expect not accepts(at_addresses([5, 5, 5]), :strided(0), [0, 1, 2])
  expect not accepts(at_addresses([16, 8, 0]), :strided(-8), [0, 1, 2])
}

test "a step goes to a later request that's within reach" {
  expect accepts(at_addresses([0, 999, 8, 16]), :sequential, [0, 2, 3])
  expect not accepts(at_addresses([0, 999, 999, 8, 16]), :sequential, [0, 3, 4])
  expect not accepts(at_addresses([8, 0, 16]), :sequential, [1, 0, 2])
  expect not accepts(at_addresses([0, 8]), :sequential, [0, 1, 2])
}

test "reads and writes don't share a stream" {
  expect not accepts(at_addresses([0, 8]) + at_addresses([16], operation: :read), :sequential, [
    0, 1, 2,
  ])
}

test "a request can't join a second stream" {
  var partition = Partition(at_addresses([0, 8, 16, 66, 116]), short_rule)
  expect partition.declare(Stream { pattern: :sequential, members: [0, 1, 2] })
  expect not partition.declare(Stream { pattern: :strided(50), members: [2, 3, 4] })
  expect partition.owners == [0, 0, 0, none, none]
}
