import test_tabs { css }
import ../driving {
  axes, change_rule, color_for, open_known_trace, plot_text, set_edges, settle, submit_rule,
}

with test_tabs

test "asking for one more step than the streams have makes everything random" {
  tab = open_known_trace()
  set_edges(tab, "0", "0.04", "0", "200")
  tab.click("Zoom in on time")
  tab.click("Stream 2")
  change_rule(tab, "#min-steps", "9")
  expect tab.is_visible("22 random") and tab.is_visible("A stream takes 9 steps in a row.")
  expect color_for(tab, 50.0, 155.0) == (110, 121, 141)

  // The zoom and the box are kept.
  expect axes(tab).starts_with("24.5 to 75.5 ms")
  expect tab.texts(css("#census dd")) == ["6", "0%", "100%"]
}

test "each part of the rule has its effect, and lasts into the next trace" {
  tab = open_known_trace()
  change_rule(tab, "#max-stride", "39")
  expect tab.is_visible("9 in 1 stream")
  change_rule(tab, "#max-skip", "35")
  expect tab.count(css("td", text: "sequential")) == 2
  change_rule(tab, "#reach", "2")
  expect tab.is_visible("22 random")
  change_rule(tab, "#min-steps", "2")
  plot_text(tab, "0 0 8\n1 8 8\n2 16 8")
  expect tab.is_visible("3 in 1 stream")
}

test "the dialog warns that more steps are slower" {
  tab = open_known_trace()
  tab.click("Change the rule")
  expect tab.has_text(css("#min-steps + small"), "More steps are slower")
}

test "a rule that's out of range or canceled changes nothing" {
  tab = open_known_trace()
  tab.click("Change the rule")
  tab.type(css("#min-steps"), "1")
  expect tab.is_disabled("Find streams")
  tab.type(css("#min-steps"), "50")
  tab.click("Cancel")
  settle()
  expect tab.is_visible("18 in 2 streams")
}

test "changes that are made while the worker is busy all take effect" {
  tab = open_known_trace()
  submit_rule(tab, "#max-stride", "0")
  for key in ["t", "b", "t", "b"] { tab.press(key) }
  settle()

  // From 37.25 to 62.75 ms there are three sequential writes and four reads.
  expect tab.texts(css("#census dd")) == ["7", "42.9%", "42.9%"]
}

expect ["0.001", ".5", " 2. ", "1.25", "1,000", "3,600,000.000"].filter_map(read_pause)
  == [1000, 500_000, 2_000_000, 1_250_000, 1_000_000_000, 3_600_000_000_000]

expect read_pause(each(".", "0.000", "3600000.001", "1.0000", "1.2.3", "1e3", "9999999999999999"))
  is none

expect read_pause(each(",", "0,5", "0,500", "1,00", "1.5,0")) is none

test "any limit is read back as the field shows it" (microseconds: u32) {
  limit = Pause.of(Int(microseconds) * microsecond) else return
  expect read_pause(TimeUnit.milliseconds.exact(limit)) == limit
}

test "a longest pause that's out of range can't be applied, and a canceled one isn't" {
  tab = open_known_trace()
  tab.click("Change the rule")
  expect tab.value(css("#max-pause")) == ""
  for text in ["0", "-1", "0.0015", "3600001", "soon"] {
    tab.type(css("#max-pause"), text)
    expect tab.is_disabled("Find streams")
  }

  for text in ["0.001", "3600000", ""] {
    tab.type(css("#max-pause"), text)
    expect tab.is_enabled("Find streams")
  }

  tab.type(css("#max-pause"), "10")
  tab.click("Find streams")
  tab.click("Change the rule")
  tab.type(css("#max-pause"), "9.999")
  tab.click("Cancel")
  settle()
  expect tab.is_visible("18 in 2 streams")
  expect tab.is_visible("A stream takes 8 steps in a row. It may pause for up to 10 ms.")
  tab.click("Change the rule")
  expect tab.value(css("#max-pause")) == "10"
}
