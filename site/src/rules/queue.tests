import ./samples { Few, Small, from_small }

fn depth_of(pairs: [(Int, Int)], from: Int, to: Int) -> Depth {
  measure_depth(pairs.map(pair => Span { from: pair.0, to: pair.1 }), Span { from, to }, 2)
}

expect depth_of([], 0, 10) == Depth { mean: 0.0, peak: 0, profile: [0.0, 0.0] }
expect depth_of([(0, 5), (5, 10)], 0, 10) == Depth { mean: 1.0, peak: 1, profile: [1.0, 1.0] }
expect depth_of([(0, 10), (0, 5)], 0, 20) == Depth { mean: 0.75, peak: 2, profile: [1.5, 0.0] }

// A request that was issued before the window counts for as long as it's in flight there.
expect depth_of([(0, 15), (0, 5)], 10, 20) == Depth { mean: 0.5, peak: 1, profile: [1.0, 0.0] }

test "it agrees with counting at every instant" (smalls: List<Small>, from: Few, extra: Few) {
  flights = from_small(smalls).map(request => request.in_flight())
  counts = List.filled_by(extra + 1, i => flights.count(flight => flight.has(from + i)))
  window = Span { from, to: from + extra + 1 }

  depth = measure_depth(flights, window, 3)
  expect depth.peak == counts.max()
  expect depth.mean == F64(counts.sum()) / F64(counts.size)
  expect measure_depth(flights, window, 99).profile == counts.map(count => F64(count))
}
