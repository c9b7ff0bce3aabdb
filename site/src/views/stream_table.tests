import test_tabs { BrowserTab, css, in_row }
import ../driving {
  axes, change_rule, color_for, download, open_known_trace, open_page, plot_text, set_edges, settle,
  streams_listed,
}

with test_tabs

// The first moves 45 KiB in 84 ms, and the second half as much.
const known_rows: List<Text> = [
  "Stream 1 sequential writes 9 5 KiB 536 KiB/s",
  "Stream 2 every 40 blocks reads 9 2.50 KiB 268 KiB/s",
]

const faded = (32, 39, 52)

test "each stream is listed, and the counts add up to the trace" {
  tab = open_known_trace()
  expect streams_listed(tab) == known_rows
  expect tab.texts(css(".streams header [aria-pressed]")) == ["18 in 2 streams", "4 random"]
  expect (tab.attribute(in_row("Stream 2", css(".pick .swatch")), "style") else "").contains(
    "255, 176, 59"
  )
  expect tab.count(css(".timeline[aria-label='2 ms to 86 ms']")) == 1

  (track, bar) =
    (tab.bounding_boxes(css(".timeline"))[1], tab.bounding_boxes(css(".timeline .swatch"))[1])
  expect [bar.x - track.x, bar.width].map(pixels => (100.0 * pixels / track.width).round())
    == [2.0, 84.0]
}

test "zooming in until a stream's steps are out of view changes nothing about it" {
  tab = open_known_trace()
  before = color_for(tab, 50.0, 155.0)
  for _ in 0..5 { tab.click("Zoom in on time") }
  expect color_for(tab, 50.0, 155.0) == before
  expect streams_listed(tab) == known_rows and tab.is_visible("18 in 2 streams")
}

type Way =
  | address_button
  | keys
  | wheel_on_plot
  | wheel_on_times
  | wheel_on_addresses
  | pinch
  | dragged_axis
  | to_stream
  | to_box

fn zoom_by(tab: BrowserTab, way: Way) {
  match way {
    :address_button => for _ in 0..3 { tab.click("Zoom in on address") }
    :keys => for key in ["+", "t", "a"] { tab.press(key) }
    :wheel_on_plot => tab.scroll_by(css(".field"), 0.0, -600.0)
    :wheel_on_times => tab.scroll_by(css(".times"), 0.0, -600.0)
    :wheel_on_addresses => tab.scroll_by(css(".addresses"), 0.0, -600.0)
    :pinch => {
      tab.finger_down(css(".field"), 300.0, 150.0)
      tab.finger_down(css(".field"), 340.0, 150.0, finger: 2)
      tab.finger_move(css(".field"), 600.0, 150.0, finger: 2)
      tab.finger_up(finger: 2)
      tab.finger_up()
    }
    :dragged_axis => {
      tab.press("t")
      tab.point_at(css(".times"), 10.0, 10.0)
      tab.pointer_down()
      tab.point_at(css(".times"), 800.0, 10.0)
      tab.pointer_up()
    }
    :to_stream => tab.click("Zoom to Stream 2")
    :to_box => {
      set_edges(tab, "0.02", "0.03", "110", "127")
      tab.click("Zoom to the box")
      tab.click("Remove the box")
    }
  }
}

test "no way of zooming changes any request's stream" {
  set_time_limit(2m)
  tab = open_known_trace()
  before = download(tab)
  for way in Way.all {
    zoom_by(tab, way)
    settle()
    expect (way, download(tab)) == (way, before)
    expect streams_listed(tab) == known_rows

    // This is disabled unless the plot really was zoomed.
    expect tab.is_enabled("Show everything")
    tab.click("Show everything")
  }

  expect before.lines().size == 23 and tab.downloads().size == 1 + Way.all.size
}

test "streams that are found while zoomed in are those of the whole trace" {
  tab = open_known_trace()
  zoom_by(tab, :to_box)
  change_rule(tab, "#reach", "100")
  expect streams_listed(tab) == known_rows and tab.is_enabled("Show everything")
}

test "choosing a stream or the remainder fades the rest, until it's chosen again" {
  tab = open_known_trace()
  tab.click("Stream 2")
  expect color_for(tab, 0.0, 105.0) == faded and color_for(tab, 12.0, 542.0) != faded
  tab.click("4 random")
  expect color_for(tab, 12.0, 542.0) == faded and color_for(tab, 25.0, 115.0) != faded
  tab.click("4 random")
  expect color_for(tab, 12.0, 542.0) != faded
}

test "a stream can be zoomed to, and a new trace forgets which was chosen" {
  tab = open_known_trace()
  tab.click("Zoom to Stream 2")
  expect axes(tab) == "1 to 87 ms, blocks 495 to 830"
  tab.click("18 in 2 streams")
  expect tab.count(css(".streams [aria-pressed=true]")) == 1
  plot_text(tab, "0 0 8")
  expect tab.count(css(".streams [aria-pressed=true]")) == 0
  expect tab.is_visible("No stream of 8 steps or more was found.")
}

test "a scan with a missing request is listed once, at its own stride" {
  var text = "time_us,address,length\n"
  for i in 0..200 {
    if i != 4 { text.add("{10 * i},{64 * i},8\n") }
  }

  tab = open_page()
  plot_text(tab, text)
  expect tab.count(css("td", text: "every 64 blocks")) == 1
  expect tab.texts(css(".streams header [aria-pressed]")) == ["195 in 1 stream", "4 random"]
}

test "an empty list says only that no stream was found, since runs may be put down to chance" {
  tab = open_page()

  // Every step of this scan fits, but its even addresses are asked for early, and again and again.
  var lines = ""
  for place in 0..20 {
    lines.add("0 {64 * place} 8\n")
    if place % 2 == 0 { lines.add("0 {64 * (place + 2)} 8\n".repeat(9)) }
  }

  plot_text(tab, lines)
  expect tab.is_visible("No stream of 8 steps or more was found.")
}
