// The part of the trace that's on the screen. Each axis zooms by itself.
import ../rules/report { Area }
import ../rules/span { Span }

// The closest zoom shows this many nanoseconds or blocks.
const least_size = 16.0

// A little room is left round the trace, so that its outermost requests can be seen.
const margin = 0.01

pub data Extent { from: F64, to: F64 }

pub fn Extent.size(self) -> F64 { @to - @from }

pub fn Extent.value_at(self, share: F64) -> F64 { @from + share * @size() }

pub fn Extent.share_at(self, value: F64) -> F64 { (value - @from) / @size() }

fn Extent.around(span: Span) -> Extent {
  size = F64(span.size())
  room = max(size * margin, (least_size - size) / 2.0)
  Extent { from: F64(span.from) - room, to: F64(span.to) + room }
}

// One step of a gesture along one axis, in shares of the axis's length. What's now at `anchor` has
// come there by `shift`, and everything has grown about it by `scale`.
pub data Move { anchor: F64 = 0.5, shift: F64 = 0.0, scale: F64 = 1.0 }

pub fn Extent.moved(self, move: Move, bounds: Extent) -> Extent {
  if move.scale == 1.0 and move.shift == 0.0 { return self }
  size = max(@size() / move.scale, least_size)
  if size >= bounds.size() { return bounds }
  wanted = @value_at(move.anchor - move.shift) - move.anchor * size
  from = max(min(wanted, bounds.to - size), bounds.from)
  Extent { from, to: from + size }
}

// What lies between two shares of the extent, widened by a pixel or so to round numbers.
fn Extent.between(self, one: F64, other: F64) -> Span {
  var grain = 1
  while F64(grain) * 10_000.0 <= @size() { grain *= 10 }
  from = to_whole((@value_at(min(one, other).clamp(0.0, 1.0)) / F64(grain)).floor())
  to = to_whole((@value_at(max(one, other).clamp(0.0, 1.0)) / F64(grain)).ceil())
  Span { from: from * grain, to: max(to, from + 1) * grain }
}

pub fn to_whole(value: F64) -> Int { value.to_int() else panic("a viewport is always finite") }

// A place on the plot, in shares of its width from the left and its height from the bottom.
pub data Point { across: F64, up: F64 }

pub data Viewport { times: Extent, addresses: Extent }

pub fn Viewport.around(area: Area) -> Viewport {
  Viewport { times: Extent.around(area.times), addresses: Extent.around(area.addresses) }
}

pub fn Viewport.moved(self, across: Move, up: Move, bounds: Viewport) -> Viewport {
  Viewport {
    times: @times.moved(across, bounds.times),
    addresses: @addresses.moved(up, bounds.addresses),
  }
}

// The part of `whole` that's in the box with these corners, or none if the box misses it.
pub fn Viewport.area_between(self, one: Point, other: Point, whole: Area) -> Area? {
  Area {
    times: try @times.between(one.across, other.across).overlap(whole.times),
    addresses: try @addresses.between(one.up, other.up).overlap(whole.addresses),
  }
}

// A rectangle on the plot, in percentages of its size from the top left corner.
pub data Frame { left: F64, top: F64, width: F64, height: F64 }

pub fn Viewport.frame_of(self, other: Viewport) -> Frame {
  Frame {
    left: 100.0 * @times.share_at(other.times.from),
    top: 100.0 * (1.0 - @addresses.share_at(other.addresses.to)),
    width: 100.0 * other.times.size() / @times.size(),
    height: 100.0 * other.addresses.size() / @addresses.size(),
  }
}

// Where an area is drawn. Edges that are far outside the plot are brought to just outside it, since
// a browser can't lay out a box that's billions of pixels wide.
pub fn Viewport.frame_around(self, area: Area) -> Frame {
  @frame_of(Viewport { times: @times.near(area.times), addresses: @addresses.near(area.addresses) })
}

fn Extent.near(self, span: Span) -> Extent {
  (low, high) = (@value_at(-0.1), @value_at(1.1))
  Extent { from: F64(span.from).clamp(low, high), to: F64(span.to).clamp(low, high) }
}
