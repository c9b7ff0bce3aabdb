// Changing what counts as a stream.
import widgets/dialog
import ../rules/streams { Distance, MinSteps, Reach, Rule }
import ../state/session

pub view RuleDialog(on.close) {
  var min_steps: MinSteps? = session.rule.min_steps
  var reach: Reach? = session.rule.reach
  var max_skip: Distance? = session.rule.max_skip
  var max_stride: Distance? = session.rule.max_stride

  fn typed() -> Rule? {
    Rule {
      min_steps: try @min_steps,
      reach: try @reach,
      max_skip: try @max_skip,
      max_stride: try @max_stride,
    }
  }

  fn apply() {
    session.use_rule(typed() else return)
    on.close()
  }

  <dialog.Dialog aria-label="What counts as a stream" on.close={on.close()}>
    <form on.submit={apply()}>
      <h2>"What counts as a stream"</h2>
      <p class="muted">
        "A stream is all reads or all writes. At each step, it either starts where it left off or moves on "
        "by one fixed stride. The whole trace is searched, whatever is in view. A short "
        "run among many requests for the same few blocks is put down to chance."
      </p>
      <div class="fields">
        <label>
          "Steps in a row"
          <input id="min-steps" inputmode="numeric" required value={edit @min_steps}/>
          <small>"From 2 to 1,000. With only a few, chance makes streams too."</small>
        </label>
        <label>
          "Reach, in requests"
          <input id="reach" inputmode="numeric" required value={edit @reach}/>
          <small>"How far on its next request may be, from 1 to 4,096. More is slower."</small>
        </label>
        <label>
          "Largest skip, in blocks"
          <input id="max-skip" inputmode="numeric" required value={edit @max_skip}/>
          <small>"What a sequential stream may leave out at a step."</small>
        </label>
        <label>
          "Largest stride, in blocks"
          <input id="max-stride" inputmode="numeric" required value={edit @max_stride}/>
          <small>"From one request's start to the next. With 0, none are found."</small>
        </label>
      </div>
      <footer>
        <button type="button" class="ghost" on.click={on.close()}>"Cancel"</button>
        <button class="primary" disabled={typed() is none}>"Find streams"</button>
      </footer>
    </form>
  </dialog.Dialog>
}
