// A trace and all that's worked out from it. This module is built as Wasm, and its one Workload
// stays in a worker, so the page only ever receives pictures and summaries.
import ./sources/labeled
import ./plot/probe { Hit }
import ./plot/viewport { Point }
import ./rules/roster { Entry }
import ./sources/drives { Caveats, Drive }
import ./sources/assumptions { Assumptions }
import ./sources/pasted
import ./plot/picture { Picture, Scene }
import ./rules/report { Area, Report }
import ./rules/rewrites { Band, Rewrite }
import ./rules/request { are_in_order }
import ./rules/search
import ./rules/streams { Partition, Rule }
import ./sources/mixture { Recipe }

// A loose rule can find more streams than a table can hold.
const most_streams_listed = 10_000

pub unique type Workload {
  drives: List<Drive>,
  plotted: Size = 0,
  partition: Partition,
  rewrites: List<Rewrite> = [],
  soonest_rewrites: List<Band?> = [],
}
  claim every drive in @drives { are_in_order(drive.requests) }
  // All that's searched, drawn, measured or downloaded is one drive's requests.
  claim @plotted < @drives.size and @partition.requests == @drives[@plotted].requests
  // The streams depend on the trace and the rule alone, so no zoom, drawing or box can change them.
  claim @partition == search.untangle(@partition.requests, @partition.rule)
  // What's kept about rewrites is never left over from another trace.
  claim @rewrites == rewrites.find_rewrites(@partition.requests)
  claim @soonest_rewrites == rewrites.soonest_bands(@rewrites, @partition.requests.size)

pub type Source = mixture(Recipe) | text(Text, Assumptions)

pub type Outcome = loaded(Overview) | refused(Text)

// One of the drives that can be plotted.
pub data Choice { name: Text, requests: Int }

pub data Overview {
  choices: List<Choice>,
  plotted: Size,
  requests: Int,
  whole: Area,
  caveats: Caveats,
  rule: Rule,
  random: Int,
  streams: Int,
  listed: List<Entry>,
}

// The page shows `requests - random` as the number that are in streams.
spec fn Overview.describes(self, partition: Partition) -> Bool {
  @requests == partition.requests.size
    and (every request in partition.requests { @whole.has_all_of(request) })
    and @rule == partition.rule
    and @streams == partition.streams.size
    and @requests - @random == partition.streams.sum(stream => stream.members.size)
    and @listed.size == min(@streams, 10_000)
    and every entry in @listed { entry.describes_its_stream(partition) }
}

spec fn Overview.lists(self, drives: [Drive], plotted: Size) -> Bool {
  @choices.size == drives.size
    and (every i, drive in drives {
      @choices[i].name == drive.name and @choices[i].requests == drive.requests.size
    })
    and @plotted == plotted < drives.size
    and @caveats == drives[plotted].caveats
}

export fn Workload.new() -> Workload {
  Workload { drives: [Drive { requests: [] }], partition: search.untangle([], Rule {}) }
}

export fn Workload.load(edit self, source: Source, rule: Rule) -> Outcome {
  claim match result {
    :loaded(overview) => overview.describes(@partition)
      and overview.rule == rule
      and overview.lists(@drives, @plotted)
      and @plotted == 0
    :refused(_) => identical(self, old self)
  }

  // The drives are just what the source gave, and only a text that can't be read is refused.
  claim match source {
    :mixture(recipe) =>
      result is :loaded(_) and @drives == [Drive { requests: mixture.generate(recipe) }]
    :text(text, assumptions) => if pasted.read(text, assumptions) returns given {
      result is :loaded(_) and @drives == given
    } else {
      result is :refused(_)
    }
  }

  loaded: List<Drive> = match source {
    :mixture(recipe) => [Drive { requests: mixture.generate(recipe) }]
    :text(text, assumptions) => pasted.read(text, assumptions) catch problem {
      return :refused(problem.message)
    }
  }

  self = Workload.plotting(loaded, 0, rule)
  :loaded(@overview())
}

// `drive` is a position among the overview's choices.
export fn Workload.choose(edit self, drive: Size) -> Overview {
  require drive < @drives.size
  claim @drives == old @drives and @plotted == drive and @partition.rule == old @partition.rule
  claim result.describes(@partition) and result.lists(@drives, drive)

  self = Workload.plotting(@drives, drive, @partition.rule)
  @overview()
}

fn Workload.plotting(take drives: List<Drive>, plotted: Size, rule: Rule) -> Workload {
  proved require plotted < drives.size and every drive in drives { are_in_order(drive.requests) }

  requests = drives[plotted].requests
  found = rewrites.find_rewrites(requests)
  soonest_rewrites = rewrites.soonest_bands(found, requests.size)
  partition = search.untangle(requests, rule)
  Workload { drives, plotted, partition, rewrites: found, soonest_rewrites }
}

export fn Workload.untangle(edit self, rule: Rule) -> Overview {
  claim @partition.requests == old @partition.requests and @partition.rule == rule
  claim @drives == old @drives and @plotted == old @plotted
  claim result.describes(@partition) and result.lists(@drives, @plotted)

  @partition = search.untangle(@partition.requests, rule)
  @overview()
}

fn Workload.overview(self) -> Overview {
  claim result.describes(@partition) and result.lists(@drives, @plotted)

  whole = report.area_around(@partition.requests) else panic("no source gives an empty trace")
  Overview {
    choices: @drives.map(drive => Choice { name: drive.name, requests: drive.requests.size }),
    plotted: @plotted,
    requests: @partition.requests.size,
    whole,
    caveats: @drives[@plotted].caveats,
    rule: @partition.rule,
    random: @partition.owners.count(owner => owner is none),
    streams: @partition.streams.size,
    listed: roster.largest(@partition, most_streams_listed),
  }
}

export fn Workload.draw(self, scene: Scene) -> Picture {
  picture.draw(@partition, @soonest_rewrites, scene)
}

export fn Workload.measure(self, area: Area) -> Report {
  claim identical(
    result,
    report.measure(@partition, rewrites.find_rewrites(@partition.requests), area),
  )

  report.measure(@partition, @rewrites, area)
}

export fn Workload.probe(self, scene: Scene, pointer: Point) -> Hit? {
  probe.nearest(@partition, scene, pointer)
}

export fn Workload.to_csv(self, area: Area) -> Text {
  claim result.bytes == labeled.download_for(@partition, area)

  labeled.to_csv(@partition, area)
}
