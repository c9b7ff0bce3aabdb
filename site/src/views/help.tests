import test_tabs { css }
import ../driving { axes, open_known_trace, point_to, set_edges }

with test_tabs

test "the keyboard alone can zoom, pan and box" {
  tab = open_known_trace()
  for key in ["+", "shift+a", "b", "c"] { tab.press(key) }
  expect axes(tab) == "24.5 to 75.5 ms, blocks -10 to 1010"
  expect tab.texts(css("#edges")) == ["24.5 ms to 75.5 ms, blocks 0 to 999"]
  expect tab.attribute("Reads and writes", "aria-pressed") == "true"
  tab.press_in(css(".field"), "right")
  expect axes(tab) == "29.5 to 80.5 ms, blocks -10 to 1010"
  for key in ["0", "escape", "?"] { tab.press(key) }
  tab.click("Close")
  expect tab.is_disabled("Show everything") and tab.is_visible("Whole trace")
}

test "Escape in the middle of a drag keeps the box that was there" {
  tab = open_known_trace()
  set_edges(tab, "0.02", "0.03", "110", "127")
  point_to(tab, 50.0, 300.0)
  tab.pointer_down()
  point_to(tab, 70.0, 600.0)
  tab.press("escape")
  point_to(tab, 80.0, 700.0)
  tab.pointer_up()
  expect tab.texts(css("#edges")) == ["20 ms to 30 ms, blocks 110 to 127"]
}

test "Escape in the middle of a pan keeps the box too" {
  tab = open_known_trace()
  set_edges(tab, "0.02", "0.03", "110", "127")
  tab.click("Pan")
  point_to(tab, 50.0, 300.0)
  tab.pointer_down()
  point_to(tab, 70.0, 600.0)
  tab.press("escape")
  tab.pointer_up()
  expect tab.texts(css("#edges")) == ["20 ms to 30 ms, blocks 110 to 127"]
}
