const bounds = Extent { from: 0.0, to: 1000.0 }
const middle = Extent { from: 400.0, to: 600.0 }
const whole = Area { times: Span { from: 0, to: 1000 }, addresses: Span { from: 0, to: 500 } }
const zoomed = Viewport { times: bounds, addresses: middle }

// What's under the pointer stays under it.
expect bounds.moved(Move { anchor: 0.25, scale: 2.0 }, bounds) == Extent { from: 125.0, to: 625.0 }
expect middle.moved(Move { shift: 0.5 }, bounds) == Extent { from: 300.0, to: 500.0 }
expect middle.moved(Move { shift: -9.0 }, bounds) == Extent { from: 800.0, to: 1000.0 }
expect middle.moved(Move { scale: 0.0 }, bounds) == bounds
expect middle.moved(Move { scale: 1e9 }, bounds) == Extent { from: 492.0, to: 508.0 }

test "no gestures can lose the trace" (steps: List<(u8, i8, u8)>) {
  var extent = bounds
  for (anchor, shift, scale) in steps {
    move = Move { anchor: F64(anchor) / 255.0, shift: F64(shift) / 64.0, scale: F64(scale) / 32.0 }
    extent = extent.moved(move, bounds)
    expect extent.from >= 0.0 and extent.to < 1000.001 and extent.size() > 15.999
  }
}

test "a box can be drawn from any corner, and stops at the trace's edge" {
  (one, other) = (Point { across: 0.25, up: 0.75 }, Point { across: 1.5, up: 0.25 })
  expected = Area { times: Span { from: 250, to: 1000 }, addresses: Span { from: 450, to: 500 } }
  expect zoomed.area_between(one, other, whole) == expected
  expect zoomed.area_between(other, one, whole) == expected
  expect zoomed.frame_around(expected) == Frame { left: 25.0, top: 50.0, width: 75.0, height: 25.0 }
  expect zoomed.area_between(one, Point { across: 0.5, up: 1.0 }, whole) is none
}

expect Extent { from: 0.0, to: 1e6 }.between(0.123456, 0.654321)
  == Span { from: 123_000, to: 655_000 }
