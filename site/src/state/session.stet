// Keeps the worker's answers up to date with what the page wants to show. The worker does one job
// at a time, and always the one that's wanted now, so a fast gesture never builds up a backlog.
import router
import worker { Kept }
import ../plot/picture { Picture, Scene }
import ../rules/streams { Rule }
import ../sources/mixture { Recipe, RequestCount }
import ../workload { Overview, Workload }
import ./camera

type Job = load(Recipe) | draw(Scene)

var waiting: Recipe? = first_recipe()

pub var overview: Overview? = none
pub var drawn: Picture? = none

live next_job = choose_job()

// An address such as /?requests=5000 starts with a mixture of that size.
fn first_recipe() -> Recipe {
  requests = RequestCount.of(router.query("requests")?.to_int() else 0) else return Recipe {}
  Recipe { requests }
}

fn choose_job() -> Job? {
  if @waiting is some(recipe) { return :load(recipe) }
  if camera.scene is some(scene) and @drawn?.scene != scene { return :draw(scene) }
  none
}

task serve {
  var engine = await worker.keep(() => Workload()) else return
  loop {
    await until @next_job is not none
    match @next_job else continue {
      :load(recipe) => await load(edit engine, recipe)
      :draw(scene) => @drawn = await engine.run(it => it.draw(scene))
    }
  }
}

fn load(edit engine: Kept<Workload>, recipe: Recipe) {
  loaded = await engine.run((edit it) => it.generate(recipe, Rule {}))
  camera.start_over(loaded.whole)
  @overview = loaded
  @waiting = none
}
