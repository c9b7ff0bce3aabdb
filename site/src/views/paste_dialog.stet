// Taking in a trace, whether it's typed, pasted, chosen or dropped.
import uploads
import extra/code_view
import widgets/dialog
import ../rules/request { microsecond }
import ../sources/assumptions { Assumptions, SizeUnit }
import ../state/session
import ../units { TimeUnit }

// A browser takes minutes to lay out a million lines, so a longer paste is kept out of the field.
const most_bytes_in_field = 100_000

const pasted_name = "Pasted requests"

const byte_order_mark_size = 3

// Pasting from the mouse's menu takes a press of this button, which doesn't count as a click.
const menu_button = 2

const example =
  "time,address,length,op,latency\n0,2048,8,W,180\n35,917504,256,R,420\n60,2056,8,W,175"

type Microseconds = Int where 1 <= it <= 60_000_000, "Choose from 1 to 60,000,000."

// A trace's text, and what the headline will call it.
data Trace { name: Text, text: Text }

// Where a paste was heard. Among the lines, it comes with what their field holds.
pub type Place = page | dialog | lines(Text)

// These outlast the dialog, so that a trace can be read again with other units.
var is_open = false
var typed = ""
var attachment: Trace? = none  // A file or a long paste, which is shown in place of the field.
var time_unit = Assumptions {}.time_unit
var size_unit = Assumptions {}.size_unit
var usual_latency: Microseconds? = Assumptions {}.latency / microsecond
var problem: Text? = none

// Whether the lines in the field have been clicked or typed among. Until then, a paste replaces
// them.
var is_editing = false

pub fn show() { (@is_open, @problem, @is_editing) = (true, none, false) }

// Every paste comes here. One among the lines comes again, as it passes through the dialog.
pub fn take_paste(event: TextEvent, place: Place) {
  is_long = event.text.size > most_bytes_in_field

  // A field other than the lines keeps its paste if it has a cursor. A select counts as a text
  // field, but has none.
  is_replacing = match place {
    :page => event.selection is none and not event.text.is_blank()
    :dialog => event.selection is none
    :lines(_) => not @is_editing
  }

  if is_replacing {
    show_with_file.stop()
    if is_long {
      @attachment = Trace { name: pasted_name, text: event.text }
    } else {
      // The field shows a carriage return as the end of a line, so it has to be read as one.
      (@typed, @attachment) = (event.text.replace("\r\n", "\n").replace("\r", "\n"), none)
    }
  } else if is_long and place is :lines(field) {
    @attachment = with_pasted(field, event.text, event.selection else (field.size, field.size))
  } else {
    return
  }

  // Or else the browser would paste it again, into the field.
  event.prevent_default()
  show()
}

// What the field would hold after a paste. The pasted text gets lines of its own, since nobody
// could see or mend two that ran together.
fn with_pasted(field: Str, text: Str, selection: (Int, Int)) -> Trace {
  (before, after) = (field[..selection.0], field[selection.1..])
  has_more = not (before.is_empty() and after.is_empty())
  parts = [before, text, after].filter(part => not part.is_empty())
  Trace {
    name: if has_more { "{pasted_name} and the field's lines" } else { pasted_name },
    text: parts.map(part => part.strip_suffix("\n") else part).join("\n"),
  }
}

expect with_pasted("0 0 8 W 5", "1 8 8\n", (9, 9))
  == Trace { name: "Pasted requests and the field's lines", text: "0 0 8 W 5\n1 8 8" }

expect with_pasted("0 0 8", "1 8 8", (0, 5)) == Trace { name: "Pasted requests", text: "1 8 8" }

pub action show_with_file(file: File) {
  restart if running

  show()
  name = Files.name(file)
  @attachment = (await Files.read_text(file)).map(text => Trace { name, text })
  if @attachment is none { @problem = "{name} couldn't be read as text." }

  // Chromium reads a file as empty if it's over 512 MiB. A smaller one may be just a byte-order
  // mark.
  if @attachment?.text == "" and Files.size(file) > byte_order_mark_size {
    (@attachment, @problem) = (none, "{name} is too large for this browser to read.")
  }
}

// What the dialog asks to have plotted.
fn entered() -> (Trace, Assumptions)? {
  latency = (try @usual_latency) * microsecond
  given = @attachment else Trace { name: pasted_name, text: @typed }
  (given, Assumptions { time_unit: @time_unit, size_unit: @size_unit, latency })
}

action submit() {
  skip if running

  (given, assumptions) = entered() else return
  @problem = none
  @problem = await session.open(given.name, :text(given.text, assumptions))

  // Anything that was changed meanwhile has yet to be plotted.
  is_changed = show_with_file.running or entered() != (given, assumptions)
  @is_open = @problem is not none or (@is_open and is_changed)
}

pub view PasteDialog() {
  if not @is_open { return }

  is_ready = @usual_latency is not none and (@attachment is not none or not @typed.is_blank())

  // The page doesn't hear a paste in a dialog.
  <dialog.Dialog
    class="roomy"
    aria-label="Your requests"
    on.close={@is_open = false}
    on.paste={take_paste(event, :dialog)}
  >
    <form on.submit={submit()}>
      <h2>"Your requests"</h2>
      <p class="muted">
        "Give each request a line with its time, address and length, and then R or W and its latency "
        "if you have them. A header can put the columns in any order, and name their units, as in "
        <code>"time_ms"</code>
        " or "
        <code>"offset_bytes"</code>
        ". Or give blkparse's output as it is, "
        "which is always read in seconds and 512-byte blocks. Nothing leaves this browser."
      </p>
      <Lines/>
      <Units/>
      if @problem is some(problem) { <p class="alert danger" role="alert">{problem}</p> }
      <footer>
        <uploads.FileButton multiple={false} on.files={for file in value { show_with_file(file) }}>
          "Choose a file"
        </uploads.FileButton>
        <button type="button" class="ghost" on.click={@is_open = false}>"Close"</button>
        <button class="primary" disabled={not is_ready or submit.running or show_with_file.running}>
          if submit.running { "Untangling…" } else { "Plot them" }
        </button>
      </footer>
    </form>
  </dialog.Dialog>
}

fn moves_cursor(key: Str) -> Bool {
  key.starts_with("Arrow") or key is "Home" | "End" | "PageUp" | "PageDown"
}

view Lines() {
  if @attachment is some(attachment) {
    <div class="card row attachment">
      <strong>{attachment.name}</strong>
      <span class="muted">{units.size_of_bytes(F64(attachment.text.size))}</span>
      <button type="button" class="small end" on.click={(@attachment, @problem) = (none, none)}>
        "Remove"
      </button>
    </div>
  } else {
    // Tab leaves this field only after Escape, so here Escape mustn't close the dialog.
    <code_view.CodeField
      aria-label="Lines of requests"
      autofocus
      placeholder={example}
      value={edit @typed}
      on.paste={take_paste(event, :lines(value))}
      on.input={@is_editing = true}
      on.mousedown={if event.button != menu_button { @is_editing = true }}
      on.keydown={if moves_cursor(event.key) { @is_editing = true }}
      on.keydown.escape={event.prevent_default()}
    />
  }
}

view Units() {
  <div class="fields">
    <label>
      "Times are in"
      <select value={edit @time_unit}>
        for unit in TimeUnit.all { <option value={unit.name}>{unit.name}</option> }
      </select>
    </label>
    <label>
      "Addresses and lengths are in"
      <select value={edit @size_unit}>
        for unit in SizeUnit.all { <option value={unit.name}>{unit.label}</option> }
      </select>
    </label>
    <label>
      "Latency if none is given, in µs"
      <input inputmode="numeric" required value={edit @usual_latency}/>
    </label>
  </div>
}
