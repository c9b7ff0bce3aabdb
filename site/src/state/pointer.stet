// What drags, pinches and the wheel do to the plot. On an axis, they move only that axis.
import extra/gestures
import ./camera { Axes }

var pointers = gestures.Pointers()

pub fn press(event: PointerEvent) {
  if event.button == 0 { @pointers.press(event) }
}

pub fn move(event: PointerEvent, axes: Axes) {
  if @pointers.move(event) is some(motion) { camera.follow(motion, axes) }
}

pub fn lift(event: PointerEvent) { @pointers.lift(event) }

pub fn cancel(event: PointerEvent) { @pointers.cancel(event) }

pub fn turn_wheel(event: PointerEvent, under: Axes) {
  event.prevent_default()
  axes = axes_to_zoom(under, event)

  // While Shift is held, a browser reports the wheel as turning sideways.
  turn = if event.shift { event.dx + event.dy } else { event.dy }
  camera.follow(
    gestures.wheel(PointerEvent { ..event, dx: 0.0, dy: turn, shift: false }, always_zooms: true),
    axes,
  )
}

fn axes_to_zoom(under: Axes, event: PointerEvent) -> Axes {
  if under != :both { return under }
  if event.shift { :time } else if event.alt { :address } else { :both }
}

// A page test's wheel doesn't carry the keys that are held, so these are tested here.
expect axes_to_zoom(:both, PointerEvent { shift: true }) == :time
expect axes_to_zoom(:both, PointerEvent { alt: true }) == :address
expect axes_to_zoom(:address, PointerEvent { shift: true }) == :address
