import ../rules/search
import ../rules/streams { Rule }

test "any recipe gives just as many requests as it asks for, in order" (
  extra: u8,
  sequential: ProgramCount,
  strided: ProgramCount,
  hot_regions: ProgramCount,
  random_percent: Percent,
  seed: u32,
) {
  requests = generate(Recipe {
    requests: 100 + Int(extra),
    sequential,
    strided,
    hot_regions,
    random_percent,
    seed,
  })

  expect requests.size == 100 + Int(extra) and requests[0].time == 0
  expect requests == requests.sorted_by(request => request.time)
}

test "the seed decides the mixture" {
  recipe = Recipe { requests: 500 }
  expect generate(recipe) == generate(recipe)
  expect generate(recipe) != generate(Recipe { ..recipe, seed: 2 })
}

test "the search finds the streams that were mixed in, and no others" {
  partition = search.untangle(generate(Recipe { requests: 10_000, seed: each(1, 2, 3) }), Rule {})
  expect partition.streams.count(stream => stream.pattern == :sequential) == 6
  expect partition.streams.count(stream => stream.pattern is :strided(_)) == 4
  expect partition.owners.count(owner => owner is none) == 4000
}

test "pure noise has no streams" {
  requests = generate(Recipe { requests: 10_000, random_percent: 100 })
  expect search.untangle(requests, Rule {}).streams == []
}

test "each stream of the opening million is found whole" {
  set_time_limit(2m)
  sizes = search.untangle(generate(Recipe {}), Rule {}).streams.map(stream => stream.members.size)
  expect sizes.sorted() == List.filled_by(10, i => 42_000 + 4000 * i)
}
