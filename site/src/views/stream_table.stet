// The streams that were found. Choosing one picks it out on the plot.
import fields
import icons { Icon }
import extra/data_table { column }
import ./rule_dialog { RuleDialog }
import ../plot/inks
import ../plot/picture { Spotlight }
import ../rules/report { Area }
import ../rules/request { block_bytes, second }
import ../rules/roster { Entry }
import ../rules/span { Span }
import ../state/camera
import ../units { TimeUnit }
import ../workload { Overview }
import ./swatch { Swatch }

// Each column sorts by one of these numbers. A sequential stream has a `stride` of 0.
data Row {
  stream: Size,
  stride: Int,
  operation: Text,
  requests: Int,
  bytes_each: F64,
  bytes_per_second: F64,
  area: Area,
}

Row is fields.Fields

fn row_for(entry: Entry) -> Row {
  bytes = F64(entry.blocks) * F64(block_bytes)
  Row {
    stream: entry.stream,
    stride: if entry.pattern is :strided(stride) { stride } else { 0 },
    operation: entry.operation.name,
    requests: entry.requests,
    bytes_each: bytes / F64(entry.requests),
    bytes_per_second: bytes * F64(second) / F64(entry.area.times.size()),
    area: entry.area,
  }
}

pub view StreamTable(overview: Overview) {
  live columns = [
    column("stream", "Stream", width: 125),
    column("stride", "Pattern", width: 150),
    column("operation", "Kind", width: 80),
    column("requests", "Requests", width: 110),
    column("bytes_each", "Mean size", width: 110),
    column("bytes_per_second", "Rate", width: 100),
    column("area.times.from", "Active", width: 140),
    data_table.actions_column("Zoom"),
  ]
  live rows = overview.listed.map(row_for)
  live table = data_table.table(
    @rows,
    row => "{row.stream}",
    @columns,
    default_sort: "-requests",
    is_paged: false,
  )

  <section class="streams" aria-label="Streams found">
    <Heading overview={overview}/>
    <data_table.Table
      table={@table}
      label="List of streams"
      class="stream-table"
      cards={false}
      empty="No stream of {overview.rule.min_steps} steps or more was found."
    >
      view cell(row, field) {
        <Cell row={row} field={field} whole={overview.whole.times}/>
      }
    </data_table.Table>
  </section>
}

view Heading(overview: Overview) {
  var is_editing_rule = false

  in_streams = overview.requests - overview.random

  <header>
    <SpotlightButton target={:all_streams} class="small">
      <span class="swatch mixed"></span>
      "{in_streams.with_commas()} in {overview.streams.with_noun("stream", "streams")}"
    </SpotlightButton>
    <SpotlightButton target={:random} class="small">
      <Swatch color={inks.gray}/>"{overview.random.with_commas()} random"
    </SpotlightButton>
    <p class="muted">
      "A stream takes {overview.rule.min_steps} steps in a row."
      if overview.rule.max_pause is some(limit) {
        " It may pause for up to {TimeUnit.milliseconds.exact(limit)} ms."
      }
      if overview.listed.size < overview.streams {
        " The largest {overview.listed.size.with_commas()} are listed."
      }
    </p>
    <button class="small" on.click={@is_editing_rule = true}>"Change the rule"</button>
  </header>
  if @is_editing_rule { <RuleDialog on.close={@is_editing_rule = false}/> }
}

view SpotlightButton(target: Spotlight, children: view(), ...button) {
  <button aria-pressed={camera.spotlight == target} on.click={camera.toggle_spotlight(target)} ...>
    children()
  </button>
}

view Cell(row: Row, field: Str, whole: Span) {
  name = units.stream_name(row.stream)

  match field {
    "stream" => <SpotlightButton target={:stream(row.stream)} class="plain row-link pick">
      <Swatch color={inks.of_stream(row.stream)}/>{name}
    </SpotlightButton>
    "stride" => if row.stride == 0 {
      "sequential"
    } else {
      "every {row.stride.with_noun("block", "blocks")}"
    }
    "operation" => "{row.operation}s"
    "requests" => "{row.requests.with_commas()}"
    "bytes_each" => "{units.size_of_bytes(row.bytes_each)}"
    "bytes_per_second" => "{units.size_of_bytes(row.bytes_per_second)}/s"
    "area.times.from" => <Timeline row={row} whole={whole}/>
    else => <button
      class="ghost small icon"
      aria-label="Zoom to {name}"
      on.click={camera.zoom_to(row.area)}
    >
      <Icon name={icons.scan_search}/>
    </button>
  }
}

// When the stream was active, along a line that stands for the whole trace.
view Timeline(row: Row, whole: Span) {
  times = row.area.times
  words = "{units.rough_time(times.from)} to {units.rough_time(times.to)}"

  <div class="timeline" role="img" aria-label={words} data-tip={words}>
    <Swatch
      color={inks.of_stream(row.stream)}
      style.margin-left="{100.0 * F64(times.from - whole.from) / F64(whole.size())}%"
      style.width="{100.0 * F64(times.size()) / F64(whole.size())}%"
    />
  </div>
}
