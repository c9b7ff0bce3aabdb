// Choosing what goes into a generated workload.
import widgets/dialog
import ../sources/mixture { Percent, ProgramCount, Recipe, RequestCount }
import ../state/session

var last_recipe = session.first_recipe()

action generate(recipe: Recipe) {
  queue if running

  @last_recipe = recipe
  _ = await session.open(session.mixture_name, :mixture(recipe))
}

pub view MixtureDialog(on.close) {
  var requests: RequestCount? = @last_recipe.requests
  var sequential: ProgramCount = @last_recipe.sequential
  var strided: ProgramCount = @last_recipe.strided
  var hot_regions: ProgramCount = @last_recipe.hot_regions
  var random_percent: Percent = @last_recipe.random_percent

  // The next seed is offered, so that generating again gives something new.
  var seed: u32? = @last_recipe.seed +% 1

  fn submit() {
    generate(Recipe {
      requests: @requests else return,
      sequential: @sequential,
      strided: @strided,
      hot_regions: @hot_regions,
      random_percent: @random_percent,
      seed: @seed else return,
    })

    on.close()
  }

  <dialog.Dialog aria-label="A new mixture" on.close={on.close()}>
    <form on.submit={submit()}>
      <h2>"A new mixture"</h2>
      <p class="muted">
        "Several imaginary programs share one drive. The search isn't told which request came from which."
      </p>
      <div class="fields">
        <label>
          "Sequential streams: {@sequential}"
          <input id="sequential" type="range" min="0" max="24" value={edit @sequential}/>
        </label>
        <label>
          "Strided streams: {@strided}"
          <input id="strided" type="range" min="0" max="24" value={edit @strided}/>
        </label>
        <label>
          "Random share: {@random_percent}%"
          <input id="random" type="range" min="0" max="100" value={edit @random_percent}/>
        </label>
        <label>
          "Hot regions within it: {@hot_regions}"
          <input id="hot" type="range" min="0" max="24" value={edit @hot_regions}/>
        </label>
        <label>
          "Requests"
          <input id="count" inputmode="numeric" required value={edit @requests}/>
          <small>"From 100 to 2,000,000."</small>
        </label>
        <label>
          "Seed"
          <input id="seed" inputmode="numeric" required value={edit @seed}/>
          <small>"The same seed repeats a mixture."</small>
        </label>
      </div>
      <footer>
        <button type="button" class="ghost" on.click={on.close()}>"Cancel"</button>
        <button class="primary" disabled={@requests is none or @seed is none}>"Generate"</button>
      </footer>
    </form>
  </dialog.Dialog>
}
