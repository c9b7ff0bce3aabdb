// Changing what counts as a stream.
import widgets/dialog
import ../rules/request { microsecond }
import ../rules/streams { Distance, MinSteps, Pause, Reach, Rule }
import ../state/session
import ../units { TimeUnit }

pub view RuleDialog(on.close) {
  var min_steps: MinSteps? = session.rule.min_steps
  var reach: Reach? = session.rule.reach
  var max_skip: Distance? = session.rule.max_skip
  var max_stride: Distance? = session.rule.max_stride

  // This is text, since an optional number would be none for a mistake as well as for no limit.
  var max_pause = session.rule.max_pause.map(limit => TimeUnit.milliseconds.exact(limit)) else ""

  fn typed() -> Rule? {
    Rule {
      min_steps: try @min_steps,
      reach: try @reach,
      max_skip: try @max_skip,
      max_stride: try @max_stride,
      max_pause: if @max_pause.is_blank() { none } else { some(try read_pause(@max_pause)) },
    }
  }

  fn apply() {
    session.use_rule(typed() else return)
    on.close()
  }

  <dialog.Dialog aria-label="What counts as a stream" on.close={on.close()}>
    <form on.submit={apply()}>
      <h2>"What counts as a stream"</h2>
      <p class="muted">
        "A stream is all reads or all writes. At each step, it either starts where it left off or moves on "
        "by one fixed stride. The whole trace is searched, whatever is in view. A short "
        "run among many requests for the same few blocks is put down to chance."
      </p>
      <div class="fields">
        <label>
          "Steps in a row"
          <input id="min-steps" inputmode="numeric" required value={edit @min_steps}/>
          <small>
            "From 2 to 1,000. With only a few, chance makes streams too. More steps are slower, and "
            "can take minutes."
          </small>
        </label>
        <label>
          "Reach, in requests"
          <input id="reach" inputmode="numeric" required value={edit @reach}/>
          <small>"How far on its next request may be, from 1 to 4,096. More is slower."</small>
        </label>
        <label>
          "Largest skip, in blocks"
          <input id="max-skip" inputmode="numeric" required value={edit @max_skip}/>
          <small>"What a sequential stream may leave out at a step."</small>
        </label>
        <label>
          "Largest stride, in blocks"
          <input id="max-stride" inputmode="numeric" required value={edit @max_stride}/>
          <small>"From one request's start to the next. With 0, none are found."</small>
        </label>
        <label>
          "Longest pause, in ms"
          <input id="max-pause" inputmode="decimal" value={edit @max_pause}/>
          <small>
            "A longer wait ends a stream. From 0.001 to 3,600,000, with up to three decimals, or "
            "empty for no limit."
          </small>
        </label>
      </div>
      <footer>
        <button type="button" class="ghost" on.click={on.close()}>"Cancel"</button>
        <button class="primary" disabled={typed() is none}>"Find streams"</button>
      </footer>
    </form>
  </dialog.Dialog>
}

// Milliseconds with up to three decimals. Commas may only set off thousands, so that 0,5 isn't 5.
fn read_pause(text: Str) -> Pause? {
  (whole, rest) = text.trim().cut('.')
  (digits, decimals) = (whole.replace(",", ""), rest else "")
  if decimals.size > 3 { return none }
  if whole.has(',') and whole != digits.parse_digits(10)?.with_commas() { return none }
  microseconds = try (digits + decimals.pad_end(3, fill: '0')).parse_digits(10)
  Pause.of(try microseconds.checked_mul(microsecond))
}
