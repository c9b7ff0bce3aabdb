// Choosing which drive is plotted, where a trace has several.
import ../state/session

pub view DriveChooser() {
  choices = (session.overview else return).choices

  if choices.size < 2 { return }

  <label class="chooser">
    "Drive"
    <select value={session.drive} on.change={session.choose_drive(value)}>
      for position, choice in choices key position {
        <option value="{position}">
          "{choice.name} ({choice.requests.with_noun("request", "requests")})"
        </option>
      }
    </select>
  </label>
}
