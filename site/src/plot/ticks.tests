fn labels(ticks: [Tick]) -> List<Text> { ticks.map(tick => tick.label) }

expect labels(time_ticks(Extent { from: -1e9, to: 61e9 }, 4)) == ["0 s", "20 s", "40 s", "60 s"]
expect labels(address_ticks(Extent { from: -5.0, to: 45e6 }, 3)) == ["0", "20 M", "40 M"]
expect address_ticks(Extent { from: 50.0, to: 250.0 }, 2).map(tick => tick.share) == [0.25, 0.75]

test "labels still differ when the plot is zoomed far in" {
  expect labels(time_ticks(Extent { from: 30e9, to: 30e9 + 11_000.0 }, 3))
    == ["30.000000 s", "30.000005 s", "30.000010 s"]
  expect labels(address_ticks(Extent { from: 5e7, to: 5e7 + 16.0 }, 2))
    == ["50,000,000", "50,000,010"]
}
