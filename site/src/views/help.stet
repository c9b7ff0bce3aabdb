// The keyboard's shortcuts, and the sheet that explains them and the figures.
import icons { Icon }
import widgets/dialog
import widgets/shortcuts { Command }
import ../plot/picture { Coloring }
import ../plot/viewport { Point }
import ../state/camera
import ../state/pointer
import ../state/selection

table Shortcut  | keys: Str | label: Str {
  zoom_in       | "plus"    | "Zoom in"
  zoom_out      | "-"       | "Zoom out"
  time_in       | "t"       | "Zoom in on time"
  time_out      | "shift+t" | "Zoom out of time"
  address_in    | "a"       | "Zoom in on address"
  address_out   | "shift+a" | "Zoom out of address"
  show_all      | "0"       | "Show everything"
  box_view      | "b"       | "Box what's in view"
  next_coloring | "c"       | "Change the colors"
  clear         | "escape"  | "Remove the box, and unfade"
  help          | "?"       | "Show this help"
}

const commands =
  Shortcut.all.map(shortcut => Command { id: shortcut, label: shortcut.label, keys: shortcut.keys })

var listener = shortcuts.Listener()
var is_open = false

pub fn press(event: KeyEvent) {
  // Many keyboards have + on the = key, and it should zoom whether or not Shift is held.
  key = if event.key is "+" | "=" { KeyEvent { ..event, key: "+", shift: false } } else { event }
  match @listener.press(key, commands) else return {
    :zoom_in => camera.zoom(:both, 2.0)
    :zoom_out => camera.zoom(:both, 0.5)
    :time_in => camera.zoom(:time, 2.0)
    :time_out => camera.zoom(:time, 0.5)
    :address_in => camera.zoom(:address, 2.0)
    :address_out => camera.zoom(:address, 0.5)
    :show_all => camera.show_all()
    :box_view => box_view()
    :next_coloring => camera.color_by(Coloring.all[(Int(camera.coloring) + 1) % Coloring.all.size])
    :clear => clear()
    :help => @is_open = true
  }
}

fn box_view() {
  in_view = camera.area_between(Point { across: 0.0, up: 0.0 }, Point { across: 1.0, up: 1.0 })
  if in_view is some(area) { selection.choose(area) }
}

// In the middle of a drag, Escape gives up only that drag.
fn clear() {
  if not pointer.is_down {
    selection.choose(none)
    camera.clear_spotlight()
  }

  pointer.cancel()
}

pub view Help() {
  <button class="ghost icon" aria-label="Help" data-tip="Help" on.click={@is_open = true}>
    <Icon name={icons.circle_question_mark}/>
  </button>
  if @is_open {
    <dialog.Sheet
      side={:right}
      class="help"
      aria-label="How to read the plot"
      on.close={@is_open = false}
    >
      <header class="row">
        <h2>"How to read the plot"</h2>
        <button class="small end" on.click={@is_open = false}>"Close"</button>
      </header>
      <Explanations/>
      <shortcuts.Sheet commands={commands}/>
    </dialog.Sheet>
  }
}

view Explanations() {
  <p>
    <strong>"Each mark is a request, "</strong>
    "at the time it was issued and as tall as its blocks, which are 512 bytes. Zoom in, and a faint "
    "tail shows how long it was in flight. Click one to pick out its stream."
  </p>
  <p>
    <strong>"A box "</strong>
    "has the requests that were issued inside it, and counts only the blocks that it covers."
  </p>
  <p>
    <strong>"Queue depth "</strong>
    "is how many requests for the box's addresses were in flight, even if they were issued before it. "
    "The average is over all of its time, idle or not. The gray chart is the whole drive's."
  </p>
  <p>
    <strong>"Written again "</strong>
    "follows each block that was written in the box to its next write, even if that's after the box. "
    "On the plot, a write has the color of its soonest overwritten block."
  </p>
  <p>
    <strong>"To move about, "</strong>
    "scroll or pinch, drag an axis, or drag with Shift held. Scroll with Shift to zoom only time, "
    "or with Alt for only addresses. The arrow keys pan while the plot has the focus."
  </p>
}
