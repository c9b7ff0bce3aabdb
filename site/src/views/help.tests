import test_tabs { BrowserTab, css }
import ../driving { axes, open_known_trace, point_to, set_edges }

with test_tabs

test "the keyboard alone can zoom, pan and box" {
  tab = open_known_trace()
  for key in ["+", "shift+a", "b", "c"] { tab.press(key) }
  expect axes(tab) == "24.5 to 75.5 ms, blocks -10 to 1010"
  expect tab.texts(css("#edges")) == ["24.5 ms to 75.5 ms, blocks 0 to 999"]
  expect tab.attribute("Reads and writes", "aria-pressed") == "true"
  tab.press_in(css(".field"), "right")
  expect axes(tab) == "29.5 to 80.5 ms, blocks -10 to 1010"
  for key in ["0", "escape", "?"] { tab.press(key) }
  tab.click("Close")
  expect tab.is_disabled("Show everything") and tab.is_visible("Whole trace")
}

test "Escape in the middle of a drag keeps the box that was there" {
  tab = open_known_trace()
  set_edges(tab, "0.02", "0.03", "110", "127")
  point_to(tab, 50.0, 300.0)
  tab.pointer_down()
  point_to(tab, 70.0, 600.0)
  tab.press("escape")
  point_to(tab, 80.0, 700.0)
  tab.pointer_up()
  expect tab.texts(css("#edges")) == ["20 ms to 30 ms, blocks 110 to 127"]
}

test "Escape in the middle of a pan keeps the box too" {
  tab = open_known_trace()
  set_edges(tab, "0.02", "0.03", "110", "127")
  tab.click("Pan")
  point_to(tab, 50.0, 300.0)
  tab.pointer_down()
  point_to(tab, 70.0, 600.0)
  tab.press("escape")
  tab.pointer_up()
  expect tab.texts(css("#edges")) == ["20 ms to 30 ms, blocks 110 to 127"]
}

type Attempt = press_only | drag_times | drag_addresses | box_the_margin | drag_in_the_margin

fn drag_and_escape(tab: BrowserTab, target: Str, distance: F64) {
  tab.point_at(css(target), 20.0, 10.0)
  tab.pointer_down()
  tab.point_at(css(target), 20.0 + distance, 10.0 + distance / 4.0)
  tab.press("escape")
  tab.pointer_up()
}

// Leaves in view only some of the empty room before the trace's first request.
fn show_the_margin(tab: BrowserTab) {
  set_edges(tab, "0", "0.0001", "0", "999")
  tab.click("Zoom to the box")
  for _ in 0..2 {
    tab.point_at(css(".times"), 10.0, 10.0)
    tab.pointer_down()
    tab.point_at(css(".times"), 700.0, 10.0)
    tab.pointer_up()
  }
}

test "nothing that makes no new box loses the old one, until it's asked to" {
  set_time_limit(2m)
  attempt =
    each(Attempt.press_only, :drag_times, :drag_addresses, :box_the_margin, :drag_in_the_margin)
  tab = open_known_trace()
  if attempt is :box_the_margin | :drag_in_the_margin { show_the_margin(tab) }
  set_edges(tab, "0.02", "0.03", "110", "127")
  match attempt {
    :press_only => drag_and_escape(tab, ".field", 0.0)
    :drag_times => drag_and_escape(tab, ".times", 40.0)
    :drag_addresses => drag_and_escape(tab, ".addresses", 40.0)
    :box_the_margin => tab.press("b")
    :drag_in_the_margin => drag_and_escape(tab, ".field", 40.0)
  }

  expect tab.texts(css("#edges")) == ["20 ms to 30 ms, blocks 110 to 127"]
  tab.press("escape")
  expect tab.is_visible("Whole trace")
}
