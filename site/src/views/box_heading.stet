// Says which area is measured, and lets its edges be typed exactly.
import icons { Icon }
import widgets/dialog
import ../rules/report { Area }
import ../rules/span { Span }
import ../state/camera
import ../state/selection
import ../units { TimeUnit }
import ../sources/numbers

pub view BoxHeading(whole: Area) {
  var is_editing = false

  area = selection.outlined else whole

  <header>
    <h2>
      if selection.outlined is none { "Whole trace" } else { "In the box" }
    </h2>
    <button class="ghost small" on.click={@is_editing = true}>"Set edges"</button>
    if selection.boxed is some(boxed) {
      <button
        class="ghost small icon"
        aria-label="Zoom to the box"
        data-tip="Zoom to the box"
        on.click={camera.zoom_to(boxed)}
      >
        <Icon name={icons.scan_search}/>
      </button>
      <button
        class="ghost small icon"
        aria-label="Remove the box"
        data-tip="Remove the box"
        on.click={selection.choose(none)}
      >
        <Icon name={icons.x}/>
      </button>
    }
    <p id="edges">
      "{units.exact_time(area.times.from)} to {units.exact_time(area.times.to)}, "
      <span>
        "blocks {area.addresses.from.with_commas()} to {(area.addresses.to - 1).with_commas()}"
      </span>
    </p>
  </header>
  if @is_editing {
    <EdgesDialog area={area} whole={whole} on.close={@is_editing = false}/>
  }
}

view EdgesDialog(area: Area, whole: Area, on.close) {
  var from = TimeUnit.seconds.exact(area.times.from)
  var to = TimeUnit.seconds.exact(area.times.to)
  var first = "{area.addresses.from}"
  var last = "{area.addresses.to - 1}"
  live typed = read_edges(@from, @to, @first, @last, whole)

  fn apply() {
    selection.choose(@typed else return)
    on.close()
  }

  <dialog.Dialog aria-label="The box's edges" on.close={on.close()}>
    <form on.submit={apply()}>
      <h2>"The box's edges"</h2>
      <div class="fields">
        <label>"From, in seconds" <input inputmode="decimal" value={edit @from}/></label>
        <label>"Until, in seconds" <input inputmode="decimal" value={edit @to}/></label>
        <label>"First block" <input inputmode="numeric" value={edit @first}/></label>
        <label>"Last block" <input inputmode="numeric" value={edit @last}/></label>
      </div>
      if @typed is none {
        <p class="alert warning" role="alert">
          "Give four numbers, with the lower of each pair first, that take in some of the trace."
        </p>
      }
      <footer>
        <button type="button" class="ghost" on.click={on.close()}>"Cancel"</button>
        <button class="primary" disabled={@typed is none}>"Measure"</button>
      </footer>
    </form>
  </dialog.Dialog>
}

// Like a box that's dragged, this one stops at the edges of the trace.
fn read_edges(from: Str, to: Str, first: Str, last: Str, whole: Area) -> Area? {
  (start, end) =
    (try numbers.read_time(from.trim(), :seconds), try numbers.read_time(to.trim(), :seconds))
  (lowest, highest) = (try read_block(first), min(try read_block(last), whole.addresses.to))
  if start > end or lowest > highest { return none }
  Area {
    times: try whole.times.overlap(Span { from: start, to: end }),
    addresses: try whole.addresses.overlap(Span { from: lowest, to: highest + 1 }),
  }
}

fn read_block(text: Str) -> Int? { numbers.read_whole(text.trim().replace(",", "")) }
