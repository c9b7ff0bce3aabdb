// The plot and its two axes.
import browser
import extra/gestures
import ./readout { Readout }
import ../state/selection
import ../state/pointer
import ../plot/ticks
import ../plot/viewport { Viewport }
import ../state/camera { Axes }
import ../state/session

const pixels_per_time_tick = 110
const pixels_per_address_tick = 48

pub view Plot() {
  // The axis has room for its longest label at any zoom, so that zooming doesn't move the plot.
  highest = viewport.to_whole((camera.bounds?.addresses.to else 0.0).floor())

  <div class="plot" style.--label-length={highest.with_commas().size}>
    <Surface
      axes={:both}
      class="field tool-{pointer.tool.name}"
      tabindex="0"
      role="group"
      aria-label="The plot, which the arrow keys pan"
      on.keydown={pan_by_arrow(event)}
    >
      <div class="layers" on.mount={watch_size(element)}>
        if camera.shown is some(shown) {
          <Canvas shown={shown}/><Outline shown={shown}/><Readout/>
        }
        if session.is_busy {
          <p class="busy" role="status"><span class="spinner"></span>"Untangling…"</p>
        }
      </div>
    </Surface>
    if camera.shown is some(shown) {
      <AddressAxis shown={shown}/>
      <TimeAxis shown={shown}/>
    }
  </div>
}

// A part of the plot that takes gestures.
view Surface(axes: Axes, children: view(), ...div) {
  <div
    style.touch-action="none"
    on.pointerdown={pointer.press(event, axes)}
    on.pointermove={pointer.move(event, axes)}
    on.pointerup={if pointer.lift(event, axes) { session.pick_pointed_stream() }}
    on.pointerleave={pointer.leave(event)}
    on.pointercancel={pointer.cancel()}
    on.wheel={pointer.turn_wheel(event, axes)}
    ...
  >
    children()
  </div>
}

fn pan_by_arrow(event: KeyEvent) {
  if not event.key.starts_with("Arrow") { return }
  motion = gestures.key(event, F64(camera.width), F64(camera.height)) else return
  event.prevent_default()
  camera.follow(motion, :both)
}

fn watch_size(element: HTMLElement) {
  ResizeObserver(_ => camera.resize(Size(element.client_width), Size(element.client_height)))
    .observe(element)
}

// Until the next picture comes, the last one is stretched to where it belongs, so that the plot
// follows a gesture at once.
view Canvas(shown: Viewport) {
  task paint {
    restart on session.drawn

    await next_draw()
    picture = session.drawn else return
    canvas = document.element("canvas#requests")
    pen = canvas.get_context("2d") else return
    canvas.width = picture.scene.width
    canvas.height = picture.scene.height
    pen.put_image_data(ImageData(Uint8ClampedArray(picture.pixels), picture.scene.width), 0, 0)
  }

  frame = shown.frame_of(session.drawn?.scene.viewport else return)

  <canvas
    id="requests"
    role="img"
    aria-label="The requests, by time and address"
    style.left="{frame.left}%"
    style.top="{frame.top}%"
    style.width="{frame.width}%"
    style.height="{frame.height}%"
  ></canvas>
}

view Outline(shown: Viewport) {
  frame = shown.frame_around(selection.outlined else return)

  <div
    class="box"
    style.left="{frame.left}%"
    style.top="{frame.top}%"
    style.width="{frame.width}%"
    style.height="{frame.height}%"
  ></div>
}

view AddressAxis(shown: Viewport) {
  <Surface axes={:address} class="axis addresses">
    <small>"Block address"</small>
    for tick in ticks.address_ticks(shown.addresses, camera.height / pixels_per_address_tick) {
      <span style.bottom="{100.0 * tick.share}%">{tick.label}</span>
    }
  </Surface>
}

view TimeAxis(shown: Viewport) {
  <Surface axes={:time} class="axis times">
    for tick in ticks.time_ticks(shown.times, max(camera.width / pixels_per_time_tick, 4)) {
      <span style.left="{100.0 * tick.share}%">{tick.label}</span>
    }
  </Surface>
}
