// What drags, pinches and the wheel do to the plot. On an axis, they move only that axis.
import extra/gestures
import ../plot/viewport { Point }
import ./selection
import ./camera { Axes }

pub type Tool = box | pan

pub var tool = Tool.box
pub var hovered: Point? = none
var pointers = gestures.Pointers()

pub live is_down = @pointers.count() > 0

// Where the drag began, if it's one that makes a box.
var corner: Point? = none

pub fn use_tool(chosen: Tool) { @tool = chosen }

// Shift swaps the tools for one drag, and a second finger makes it a pinch.
pub fn press(event: PointerEvent, axes: Axes) {
  if event.button != 0 { return }
  @pointers.press(event)
  drop_sketch()
  if axes == :both and @pointers.count() == 1 and (@tool == :box) != event.shift {
    @corner = point_of(event)
  }
}

pub fn move(event: PointerEvent, axes: Axes) {
  @hovered = if axes == :both and @pointers.count() == 0 { point_of(event) } else { none }
  motion = @pointers.move(event) else return
  if @corner is some(corner) {
    selection.sketch(camera.area_between(corner, point_of(event)))
  } else {
    camera.follow(motion, axes)
  }
}

// Returns whether this was a click on the plot itself.
pub fn lift(event: PointerEvent, axes: Axes) -> Bool {
  is_click = @pointers.lift(event) and axes == :both
  if is_click { @hovered = point_of(event) }
  if selection.sketched is some(area) { selection.choose(area) }
  drop_sketch()
  is_click
}

// A finger leaves as soon as it's lifted, but what it tapped should still be described.
pub fn leave(event: PointerEvent) {
  if not event.touch { @hovered = none }
}

// Ends any drag, and leaves the box as it was before.
pub fn cancel() {
  @pointers = gestures.Pointers()
  drop_sketch()
}

fn drop_sketch() {
  @corner = none
  selection.sketch(none)
}

fn point_of(event: PointerEvent) -> Point {
  Point { across: event.x / event.width, up: 1.0 - event.y / event.height }
}

pub fn turn_wheel(event: PointerEvent, under: Axes) {
  event.prevent_default()
  axes = axes_to_zoom(under, event)

  // While Shift is held, a browser reports the wheel as turning sideways.
  turn = if event.shift { event.dx + event.dy } else { event.dy }
  camera.follow(
    gestures.wheel(PointerEvent { ..event, dx: 0.0, dy: turn, shift: false }, always_zooms: true),
    axes,
  )
}

fn axes_to_zoom(under: Axes, event: PointerEvent) -> Axes {
  if under != :both { return under }
  if event.shift { :time } else if event.alt { :address } else { :both }
}

// A page test's wheel doesn't carry the keys that are held, so these are tested here.
expect axes_to_zoom(:both, PointerEvent { shift: true }) == :time
expect axes_to_zoom(:both, PointerEvent { alt: true }) == :address
expect axes_to_zoom(:address, PointerEvent { shift: true }) == :address
