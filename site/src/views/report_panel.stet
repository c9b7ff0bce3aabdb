// The figures for the boxed area, or for the whole trace while there's no box.
import icons { Icon }
import ../state/selection
import ./box_heading { BoxHeading }
import ../plot/inks
import ../rules/report { Census, Report }
import ../rules/rewrites { Band }
import ../sources/drives { Caveats }
import ../state/session
import ../units
import ./depth_chart { DepthChart }
import ./swatch { Swatch }

// Any more than this would be too thin to see in the bar.
const most_shares_drawn = 40

pub view ReportPanel() {
  <aside class="report" aria-label="Measurements">
    overview = session.overview else return
    <BoxHeading whole={overview.whole}/>
    report = session.measured else return
    <div class="figures" class.stale={report.area != (selection.outlined else overview.whole)}>
      <Requests report={report}/>
      <QueueDepth report={report} caveats={overview.caveats}/>
      <DistinctBlocks report={report}/>
      <WrittenAgain report={report} caveats={overview.caveats}/>
    </div>
    <section>
      <button
        class="small"
        disabled={session.is_busy or session.to_download is not none}
        on.click={session.download()}
      >
        <Icon name={icons.download}/>"Download these requests, with their streams"
      </button>
    </section>
  </aside>
}

view Requests(report: Report) {
  census = report.census

  <section id="census">
    <h3>"Requests"</h3>
    <dl>
      <Figure value={census.total().with_commas()} label="in all"/>
      <Figure
        value={units.percent(census.total() - census.random, census.total())}
        label="in {census.shares.size.with_noun("stream", "streams")}"
      />
      <Figure value={units.percent(census.writes, census.total())} label="are writes"/>
    </dl>
    <Makeup census={census}/>
  </section>
}

// One bar, divided among the streams, largest first, and then the random remainder.
view Makeup(census: Census) {
  live shares = census.shares.sorted_by(share => -share.requests)

  drawn = min(@shares.size, most_shares_drawn)

  <div class="makeup" aria-hidden="true">
    for share in @shares[..drawn] {
      <Swatch color={inks.of_stream(share.stream)} style.flex-grow={share.requests}/>
    }
    if drawn < @shares.size {
      <span
        class="swatch mixed"
        style.flex-grow={@shares[drawn..].sum(share => share.requests)}
      ></span>
    }
    <Swatch color={inks.faded} style.flex-grow={census.random}/>
  </div>
}

view QueueDepth(report: Report, caveats: Caveats) {
  <section id="depth">
    <h3>"Queue depth"</h3>
    <dl>
      <Figure value={report.depth.mean.to_fixed(2)} label="on average"/>
      <Figure value={report.depth.peak.with_commas()} label="at its peak"/>
      if report.drive_depth != report.depth {
        <Figure value={report.drive_depth.mean.to_fixed(2)} label="drive average"/>
      }
    </dl>
    <DepthChart inside={report.depth.profile} drive={report.drive_depth.profile}/>
    if caveats.no_latency > 0 {
      <p class="warning">
        "This is an estimate, since the latency of {caveats.no_latency.with_noun("request", "requests")} in the trace was assumed."
      </p>
    }
    if caveats.no_issue > 0 {
      <p class="warning">
        "This leaves out {caveats.no_issue.with_noun("completion", "completions")} with no issue to pair with."
      </p>
    }
  </section>
}

view DistinctBlocks(report: Report) {
  distinct = report.distinct_blocks

  <section id="blocks">
    <h3>"Distinct blocks touched"</h3>
    <dl>
      <Figure value={distinct.with_commas()} label="or {units.size_of_blocks(distinct)}"/>
      if distinct > 0 {
        <Figure value={units.size_of_blocks(report.blocks_moved)} label="transferred"/>
        <Figure
          value={(F64(report.blocks_moved) / F64(distinct)).to_fixed(2)}
          label="touches each"
        />
      }
    </dl>
  </section>
}

view WrittenAgain(report: Report, caveats: Caveats) {
  (rewriting, written) = (report.rewriting, report.blocks_written)

  <section id="rewrites">
    <h3>"Written again"</h3>
    if (rewriting.median, rewriting.soonest) is (some(median), some(soonest)) {
      <dl>
        <Figure value={units.percent(rewriting.blocks, written)} label="of data written"/>
        <Figure value={units.rough_time(median)} label="median delay"/>
        <Figure value={units.rough_time(soonest)} label="soonest"/>
      </dl>
      <ul>
        for band in Band.all {
          <DelayBar
            label={band.label}
            color={inks.of_band(band)}
            blocks={rewriting.blocks_by_band[Int(band)]}
            written={written}
          />
        }
        <DelayBar
          label="never"
          color={inks.gray}
          blocks={written - rewriting.blocks}
          written={written}
        />
      </ul>
      <p>
        "The rewrites fell on {rewriting.distinct_blocks.with_noun("distinct block", "distinct blocks")}."
      </p>
    } else if written > 0 {
      <p>"None of the {units.size_of_blocks(written)} written here was written again."</p>
    } else {
      <p>"Nothing was written here."</p>
    }
    if caveats.no_operation > 0 {
      <p class="warning">
        "A write was assumed for {caveats.no_operation.with_noun("request", "requests")} in the trace with no R or W."
      </p>
    }
  </section>
}

view DelayBar(label: Str, color: inks.Color, blocks: Int, written: Int) {
  <li class.unused={blocks == 0}>
    "{label} "
    <div><Swatch color={color} style.width="{100.0 * F64(blocks) / F64(written)}%"/></div>
    <span>{units.percent(blocks, written)}</span>
  </li>
}

view Figure(value: Str, label: Str) { <div><dt>{label}</dt><dd>{value}</dd></div> }
