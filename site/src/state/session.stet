// Keeps the worker's answers up to date with what the page wants to show. The worker does one job
// at a time, and always the one that's wanted now, so a fast gesture never builds up a backlog.
import router
import tasks
import worker { Kept }
import ../plot/probe { Hit }
import ../plot/viewport { Point }
import ./pointer
import ./selection
import ../rules/report { Area, Report }
import ../plot/picture { Picture, Scene }
import ../rules/streams { Rule }
import ../sources/mixture { Recipe, RequestCount }
import ../workload { Overview, Source, Workload }
import ./camera

pub const mixture_name = "Generated mixture"

type Job =
  | load
  | choose(Size)
  | untangle(Rule)
  | pick(Aim)
  | draw(Scene)
  | measure(Area)
  | probe(Aim)
  | download(Area)

data Aim { scene: Scene, point: Point }
data Probed { aim: Aim, hit: Hit? }

data Order { name: Text, source: Source }

var order: Order? = Order { name: mixture_name, source: :mixture(first_recipe()) }
var refusal: Text? = none
var probed: Probed? = none
var clicked: Aim? = none

pub var name = ""
pub var rule = Rule {}

// The drive that's wanted, as a position among the overview's choices.
pub var drive: Size = 0
pub var overview: Overview? = none
pub var drawn: Picture? = none
pub var measured: Report? = none
pub var to_download: Area? = none
pub var has_stopped = false

pub live is_busy = @next_job is some(:load | :choose(_) | :untangle(_))
live wanted_area: Area? = if selection.boxed is none { @overview?.whole } else { selection.boxed }

live aim: Aim? = if (camera.scene, pointer.hovered) is (some(scene), some(point)) {
  Aim { scene, point }
} else {
  none
}

// The last request that was found stays while the pointer moves, but not if the plot does.
pub live pointed: Hit? = if @probed is some(last) and @aim?.scene == last.aim.scene {
  last.hit
} else {
  none
}

live next_job = choose_job()

// An address such as /?requests=5000 starts with a mixture of that size.
pub fn first_recipe() -> Recipe {
  requests = RequestCount.of(router.query("requests")?.to_int() else 0) else return Recipe {}
  Recipe { requests }
}

// Waits until the source has been loaded. If it's refused, this returns why, and nothing changes.
pub fn open(source_name: Str, take source: Source) -> Text? {
  await until @order is none
  @order = Order { name: source_name, source }
  await until @order is none
  @refusal
}

pub fn use_rule(chosen: Rule) { @rule = chosen }

pub fn choose_drive(chosen: Size) { @drive = chosen }

pub fn download() { @to_download = @wanted_area }

// The pointer and the plot may both have moved on by the time that the worker is free.
pub fn pick_pointed_stream() { @clicked = @aim }

fn choose_job() -> Job? {
  // Whatever the view is, the search is run again only for a new trace, drive or rule.
  claim if result is some(:load) { @order is not none }
  claim if result is some(:choose(chosen)) { chosen == @drive and @overview?.plotted != chosen }
  claim if result is some(:untangle(chosen)) { chosen == @rule and @overview?.rule != chosen }

  if @to_download is some(area) { return :download(area) }
  if @order is not none { return :load }
  if (try @overview).plotted != @drive { return :choose(@drive) }
  if (try @overview).rule != @rule { return :untangle(@rule) }
  if @clicked is some(target) { return :pick(target) }
  if camera.scene is some(scene) and @drawn?.scene != scene { return :draw(scene) }
  if @wanted_area is some(area) and @measured?.area != area { return :measure(area) }
  if @aim is some(aim) and @probed?.aim != aim { return :probe(aim) }
  none
}

// The work only ends if the worker can't start, or runs out of memory.
task keep_working {
  await tasks.isolated(() => await work()) catch _ {}
  @has_stopped = true
}

fn work() {
  var engine = await worker.keep(() => Workload()) else return
  loop {
    await until @next_job is not none
    match @next_job else continue {
      :load => await load(edit engine, @rule)
      :choose(chosen) => start_over(await engine.run((edit it) => it.choose(chosen)))
      :untangle(chosen) => adopt(await engine.run((edit it) => it.untangle(chosen)))
      :pick(target) => await pick(edit engine, target)
      :draw(scene) => @drawn = await engine.run(it => it.draw(scene))
      :measure(area) => @measured = await engine.run(it => it.measure(area))
      :download(area) => {
        csv = await engine.run(it => it.to_csv(area))
        Files.download(Files.from_bytes("requests.csv", "text/csv", csv))
        @to_download = none
      }
      :probe(target) => {
        hit = await engine.run(it => it.probe(target.scene, target.point))
        @probed = Probed { aim: target, hit }
      }
    }
  }
}

fn load(edit engine: Kept<Workload>, chosen: Rule) {
  wanted = @order else return
  match await engine.run((edit it) => it.load(wanted.source, chosen)) {
    :refused(why) => @refusal = why
    :loaded(loaded) => {
      // A drive that was chosen meanwhile was one of the last trace's.
      (@name, @drive, @refusal) = (wanted.name, loaded.plotted, none)
      start_over(loaded)
    }
  }

  @order = none
}

fn pick(edit engine: Kept<Workload>, target: Aim) {
  @clicked = none
  hit = await engine.run(it => it.probe(target.scene, target.point))
  if hit?.owner is some(stream) {
    camera.toggle_spotlight(:stream(stream))
  } else {
    camera.clear_spotlight()
  }
}

fn start_over(newest: Overview) {
  camera.start_over(newest.whole)
  selection.choose(none)
  adopt(newest)
}

// Whatever was worked out from the old streams is forgotten, so that it's worked out again.
fn adopt(newest: Overview) {
  (@overview, @drawn, @measured, @probed, @clicked) = (newest, none, none, none, none)
  camera.clear_spotlight()
}
