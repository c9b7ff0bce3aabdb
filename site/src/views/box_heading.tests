import test_tabs { BrowserTab, css, role }
import ../driving { axes, open_known_trace, pixel_for, plot_text, point_to, set_edges, settle }

with test_tabs

// This takes in the first stream's writes at 20 and 30 ms, and both random writes.
fn start_box(tab: BrowserTab) {
  point_to(tab, 36.0, 300.0)
  tab.pointer_down()
  point_to(tab, 16.0, 50.0)
}

fn requests_measured(tab: BrowserTab) -> Text {
  settle()
  tab.texts(css("#census dd"))[0]
}

test "a dragged box is outlined and measured, until it's removed" {
  tab = open_known_trace()
  start_box(tab)
  tab.pointer_up()
  expect requests_measured(tab) == "4"
  expect tab.texts(css("#blocks dd")) == ["35", "27.5 KiB", "1.57"]

  (field, outline) = (tab.bounding_box(css(".field")), tab.bounding_box(css(".box")))
  ((left, top), (right, bottom)) = (pixel_for(tab, 16.0, 300.0), pixel_for(tab, 36.0, 50.0))
  expect (outline.x - field.x - left).abs() < 2.0 and (outline.width - (right - left)).abs() < 2.0
  expect (outline.y - field.y - top).abs() < 2.0 and (outline.height - (bottom - top)).abs() < 2.0

  tab.click("Remove the box")
  expect requests_measured(tab) == "22" and tab.count(css(".box")) == 0
}

test "typed edges may cut through requests" {
  tab = open_known_trace()
  set_edges(tab, "0.02", "0.03", "110", "127")
  expect tab.texts(css("#edges")) == ["20 ms to 30 ms, blocks 110 to 127"]

  // It has blocks 120 to 127 of the write at 20 ms, and 110 to 124 of the one at 25.
  expect tab.texts(css("#census dd")) == ["2", "50.0%", "100%"]
  expect tab.texts(css("#blocks dd")) == ["18", "11.5 KiB", "1.28"]
  expect tab.texts(css("#depth dd")) == ["0.90", "1", "1.30"]

  // At 23 ms, one request is in flight inside the box, and two are on the drive.
  expect (tab.attribute(css("polygon.inside"), "points") else "").contains(" 30,1.00 ")
  expect (tab.attribute(css("polygon.drive"), "points") else "").contains(" 30,0.00 ")

  // Five blocks were overwritten after 5 ms. Beyond the box, five more were after 8, and three
  // after 13.
  expect tab.texts(css("#rewrites dd")) == ["56.5%", "8 ms", "5 ms"]
}

test "edges that make no box are refused" {
  tab = open_known_trace()
  tab.click("Set edges")
  (field, text) = each(("First block", "2000"), ("Until, in seconds", "0"), ("Last block", ""))
  tab.type(field, text)
  tab.press("enter")
  expect tab.is_disabled("Measure") and tab.is_visible(role(:alert))
  tab.click("Cancel")
  expect tab.is_visible("Whole trace")
}

test "an empty box says so" {
  tab = open_known_trace()
  set_edges(tab, "0", "9", "300", "400")
  expect tab.texts(css("#edges")) == ["0 s to 100 ms, blocks 300 to 400"]
  expect tab.texts(css(".report dd")) == ["0", "0%", "0%", "0.00", "0", "0.90", "0"]
  expect tab.is_visible("Nothing was written here.")
}

test "a second finger turns a box into a pinch, and an interrupted touch makes no box" {
  tab = open_known_trace()
  tab.finger_down(css(".field"), 300.0, 150.0)
  tab.finger_move(css(".field"), 350.0, 200.0)
  expect tab.count(css(".box")) == 1
  if each(true, false) {
    tab.finger_down(css(".field"), 400.0, 200.0, finger: 2)
    tab.finger_move(css(".field"), 500.0, 200.0, finger: 2)
    tab.finger_up(finger: 2)
    tab.finger_up()
    expect tab.is_enabled("Show everything")
  } else {
    tab.cancel_touch()
  }

  expect tab.count(css(".box")) == 0 and requests_measured(tab) == "22"
}

test "with the pan tool or with Shift, a drag moves the plot" {
  tab = open_known_trace()
  tab.click("Zoom in on time")
  if each(true, false) { tab.click("Pan") } else { tab.key_down("shift") }
  start_box(tab)
  tab.pointer_up()
  expect axes(tab) == "34.5 to 85.5 ms, blocks -10 to 1010" and tab.count(css(".box")) == 0
}

test "zooming to the box keeps its figures, and a new trace removes it" {
  tab = open_known_trace()
  set_edges(tab, "0.02", "0.07", "100", "599")
  before = tab.texts(css(".report dd"))
  tab.click("Zoom to the box")
  settle()
  expect axes(tab) == "19.5 to 70.5 ms, blocks 95 to 605" and tab.texts(css(".report dd")) == before
  plot_text(tab, "0 0 8")
  expect tab.is_visible("Whole trace") and requests_measured(tab) == "1"
}
