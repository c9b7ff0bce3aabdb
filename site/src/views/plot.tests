import test_tabs { BrowserTab, css }
import ../driving { axes, open_known_trace, color_for, plot_text, set_edges, settle }

with test_tabs

const everything = "-1 to 101 ms, blocks -10 to 1010"
const paper = (10, 14, 22)
const first_stream = (73, 193, 231)

test "each request is drawn where the axes say, in its stream's color" {
  tab = open_known_trace()
  expect axes(tab) == everything
  expect color_for(tab, 0.0, 105.0) == first_stream and color_for(tab, 80.0, 185.0) == first_stream
  expect color_for(tab, 12.0, 542.0) == (245, 169, 57)
  expect color_for(tab, 25.0, 115.0) == (110, 121, 141)
  expect color_for(tab, 50.0, 400.0) == paper

  tab.click("As received")
  expect color_for(tab, 0.0, 105.0) == (110, 121, 141)
}

test "the buttons zoom one axis at a time, and the picture follows" {
  tab = open_known_trace()
  tab.click("Zoom in on time")
  expect axes(tab) == "24.5 to 75.5 ms, blocks -10 to 1010"

  // The write at 60 ms is now where 70 ms was.
  expect color_for(tab, 70.0, 165.0) == first_stream and color_for(tab, 60.0, 165.0) == paper
  tab.click("Zoom in on address")
  tab.click("Zoom out of time")
  expect axes(tab) == "-1 to 101 ms, blocks 245 to 755"
  tab.click("Show everything")
  expect axes(tab) == everything and tab.is_disabled("Show everything")
}

test "the wheel zooms the axis that it's over, or both over the plot" {
  (target, keeps_time, keeps_address) =
    each((".times", false, true), (".addresses", true, false), (".field", false, false))

  tab = open_known_trace()
  tab.scroll_by(css(target), 0.0, -300.0)
  expect axes(tab).starts_with("-1 to 101 ms") == keeps_time
  expect axes(tab).ends_with("-10 to 1010") == keeps_address
}

test "dragging an axis pans it, as far as the trace goes" {
  tab = open_known_trace()
  tab.click("Zoom in on time")
  tab.point_at(css(".times"), 10.0, 10.0)
  tab.pointer_down()
  tab.point_at(css(".times"), 800.0, 20.0)
  tab.pointer_up()
  expect axes(tab) == "-1 to 50 ms, blocks -10 to 1010"
}

test "dragging the addresses down brings higher ones into view" {
  tab = open_known_trace()
  tab.click("Zoom in on address")
  tab.point_at(css(".addresses"), 50.0, 10.0)
  tab.pointer_down()
  tab.point_at(css(".addresses"), 50.0, 400.0)
  tab.pointer_up()
  expect axes(tab) == "-1 to 101 ms, blocks 500 to 1010"
}

test "a new trace is shown whole, even if it's one request" {
  tab = open_known_trace()
  tab.click("Zoom in on time")
  plot_text(tab, "0 1000 1 W 0")
  expect tab.is_disabled("Show everything")
  expect color_for(tab, 46.8, 500.0) != paper
}

// Whether each address label is all on the screen, and clear of the axis's title.
fn are_addresses_legible(tab: BrowserTab) -> Bool {
  title = tab.bounding_box(css(".addresses small"))
  labels = tab.bounding_boxes(css(".addresses span"))
  labels.size >= 2 and labels.all(label => label.x >= title.x + title.width)
}

test "the addresses of a 20 TB drive can be read from close up" {
  tab = open_known_trace()
  plot_text(tab, "0 39000000000 8\n1 39000000100 8")
  expect are_addresses_legible(tab)
}

test "any address can be read, from far or near, on a phone too" {
  set_time_limit(2m)
  address = each(999_999_950, 999_999_999_950, (1 << 48) - 200)
  tab = open_known_trace()
  plot_text(tab, "0 0 8\n1 {address} 8\n2 {address + 100} 8")
  expect are_addresses_legible(tab)
  set_edges(tab, "0", "1", "{address}", "{address + 100}")
  tab.click("Zoom to the box")
  expect are_addresses_legible(tab)
  tab.resize(390, 800)
  settle()
  expect are_addresses_legible(tab) and tab.bounding_box(css(".field")).width > 300.0
}
