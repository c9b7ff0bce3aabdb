// The plot and its two axes.
import browser
import ../plot/ticks
import ../plot/viewport { Viewport }
import ../state/camera
import ../state/session

const pixels_per_time_tick = 110
const pixels_per_address_tick = 48

pub view Plot() {
  <div class="plot">
    <div class="field" on.mount={watch_size(element)}>
      if camera.shown is some(shown) {
        <Canvas shown={shown}/>
      }
    </div>
    if camera.shown is some(shown) {
      <AddressAxis shown={shown}/>
      <TimeAxis shown={shown}/>
    }
  </div>
}

fn watch_size(element: HTMLElement) {
  ResizeObserver(_ => camera.resize(Size(element.client_width), Size(element.client_height)))
    .observe(element)
}

// Until the next picture comes, the last one is stretched to where it belongs, so that the plot
// follows a gesture at once.
view Canvas(shown: Viewport) {
  task paint {
    restart on session.drawn

    await next_draw()
    picture = session.drawn else return
    canvas = document.element("canvas#requests")
    pen = canvas.get_context("2d") else return
    canvas.width = picture.scene.width
    canvas.height = picture.scene.height
    pen.put_image_data(ImageData(Uint8ClampedArray(picture.pixels), picture.scene.width), 0, 0)
  }

  frame = shown.frame_of(session.drawn?.scene.viewport else return)

  <canvas
    id="requests"
    role="img"
    aria-label="The requests, by time and address"
    style.left="{frame.left}%"
    style.top="{frame.top}%"
    style.width="{frame.width}%"
    style.height="{frame.height}%"
  ></canvas>
}

view AddressAxis(shown: Viewport) {
  <div class="axis addresses">
    <small>"Block address"</small>
    for tick in ticks.address_ticks(shown.addresses, camera.height / pixels_per_address_tick) {
      <span style.bottom="{100.0 * tick.share}%">{tick.label}</span>
    }
  </div>
}

view TimeAxis(shown: Viewport) {
  <div class="axis times">
    for tick in ticks.time_ticks(shown.times, camera.width / pixels_per_time_tick) {
      <span style.left="{100.0 * tick.share}%">{tick.label}</span>
    }
  </div>
}
