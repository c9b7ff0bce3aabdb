// A trace and all that's worked out from it. This module is built as Wasm, and its one Workload
// stays in a worker, so the page only ever receives pictures and summaries.
import ./plot/picture { Picture, Scene }
import ./rules/report { Area }
import ./rules/request { Request }
import ./rules/rewrites { Band, Rewrite }
import ./rules/search
import ./rules/streams { Partition, Rule }
import ./sources/mixture { Recipe }

pub unique type Workload {
  partition: Partition,
  rewrites: List<Rewrite> = [],
  soonest_rewrites: List<Band?> = [],
}

pub data Overview { requests: Int, whole: Area, rule: Rule }

export fn Workload.new() -> Workload { Workload { partition: Partition([], Rule {}) } }

export fn Workload.generate(edit self, recipe: Recipe, rule: Rule) -> Overview {
  @load(mixture.generate(recipe), rule)
}

fn Workload.load(edit self, take requests: List<Request>, rule: Rule) -> Overview {
  @rewrites = rewrites.find_rewrites(requests)
  @soonest_rewrites = rewrites.soonest_bands(@rewrites, requests.size)
  @partition = search.untangle(requests, rule)
  @overview()
}

fn Workload.overview(self) -> Overview {
  whole = report.area_around(@partition.requests) else panic("no source gives an empty trace")
  Overview { requests: @partition.requests.size, whole, rule: @partition.rule }
}

export fn Workload.draw(self, scene: Scene) -> Picture {
  picture.draw(@partition, @soonest_rewrites, scene)
}
