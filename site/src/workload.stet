// A trace and all that's worked out from it. This module is built as Wasm, and its one Workload
// stays in a worker, so the page only ever receives pictures and summaries.
import ./sources/labeled
import ./plot/probe { Hit }
import ./plot/viewport { Point }
import ./rules/roster { Entry }
import ./sources/pasted { Assumptions, Caveats, Reading }
import ./plot/picture { Picture, Scene }
import ./rules/report { Area, Report }
import ./rules/rewrites { Band, Rewrite }
import ./rules/request { are_in_order }
import ./rules/search
import ./rules/streams { Partition, Rule }
import ./sources/mixture { Recipe }

// A loose rule can find more streams than a table can hold.
const most_streams_listed = 10_000

pub unique type Workload {
  partition: Partition,
  caveats: Caveats = Caveats {},
  rewrites: List<Rewrite> = [],
  soonest_rewrites: List<Band?> = [],
}
  claim are_in_order(@partition.requests)

pub type Source = mixture(Recipe) | text(Text, Assumptions)

pub type Outcome = loaded(Overview) | refused(Text)

pub data Overview {
  requests: Int,
  whole: Area,
  caveats: Caveats,
  rule: Rule,
  random: Int,
  streams: Int,
  listed: List<Entry>,
}

export fn Workload.new() -> Workload { Workload { partition: Partition([], Rule {}) } }

// A source that's refused leaves the workload as it was.
export fn Workload.load(edit self, source: Source, rule: Rule) -> Outcome {
  reading = match source {
    :mixture(recipe) => Reading { requests: mixture.generate(recipe), caveats: Caveats {} }
    :text(text, assumptions) => pasted.read(text, assumptions) catch problem {
      return :refused(problem.message)
    }
  }

  Reading { requests, caveats } = take reading
  @caveats = caveats
  @rewrites = rewrites.find_rewrites(requests)
  @soonest_rewrites = rewrites.soonest_bands(@rewrites, requests.size)
  @partition = search.untangle(requests, rule)
  :loaded(@overview())
}

export fn Workload.untangle(edit self, rule: Rule) -> Overview {
  @partition = search.untangle(@partition.requests, rule)
  @overview()
}

fn Workload.overview(self) -> Overview {
  whole = report.area_around(@partition.requests) else panic("no source gives an empty trace")
  Overview {
    requests: @partition.requests.size,
    whole,
    caveats: @caveats,
    rule: @partition.rule,
    random: @partition.owners.count(owner => owner is none),
    streams: @partition.streams.size,
    listed: roster.largest(@partition, most_streams_listed),
  }
}

export fn Workload.draw(self, scene: Scene) -> Picture {
  picture.draw(@partition, @soonest_rewrites, scene)
}

export fn Workload.measure(self, area: Area) -> Report {
  report.measure(@partition, @rewrites, area)
}

export fn Workload.probe(self, scene: Scene, pointer: Point) -> Hit? {
  probe.nearest(@partition, scene, pointer)
}

export fn Workload.to_csv(self, area: Area) -> Text { labeled.to_csv(@partition, area) }
