import test_tabs { css }
import ../driving { known_trace, open_known_trace, open_page, plot_text, point_to, settle }

with test_tabs

test "pointing at a request describes it" {
  tab = open_known_trace()
  point_to(tab, 42.0, 662.0)
  settle()
  expect tab.texts(css(".readout > *"))
    == ["Stream 2", "2.50 KiB read at block 660", "Issued at 42 ms", "In flight for 4 ms"]
  point_to(tab, 42.0, 400.0)
  settle()
  expect tab.count(css(".readout")) == 0
  point_to(tab, 25.0, 115.0)
  settle()
  expect tab.texts(css(".readout strong")) == ["Random"]
  tab.hover(css("h1"))
  expect tab.count(css(".readout")) == 0
}

test "the card says when a latency or a write was assumed" {
  tab = open_page()
  plot_text(tab, known_trace() + "10,900,8\n30,900,8,R\n50,900,8,,1\n70,900,8,W,0.2")
  (latency, write) = ("Its latency was assumed.", "It was assumed to be a write.")
  for (time, warnings) in [
    (10.0, "{latency} {write}"),
    (30.0, latency),
    (50.0, write),
    (70.0, ""),
  ] {
    point_to(tab, time, 904.0)
    settle()
    expect tab.has_text(css(".readout"), "at block 900")
    expect tab.texts(css(".readout .warning")).join(" ") == warnings
  }
}

test "a click picks out a stream, and a click on nothing brings the rest back" {
  tab = open_known_trace()
  for (address, picked) in [(662.0, "Stream 2"), (400.0, "")] {
    point_to(tab, 42.0, address)
    tab.pointer_down()
    tab.pointer_up()
    settle()
    expect tab.texts(css(".streams [aria-pressed=true]")).join("") == picked
    expect tab.is_visible("Whole trace")
  }
}

test "a click picks out the stream that was clicked, even if the pointer moves straight on" {
  tab = open_known_trace()
  point_to(tab, 42.0, 662.0)
  tab.pointer_down()
  tab.pointer_up()
  point_to(tab, 40.0, 145.0)
  settle()
  expect tab.texts(css(".streams [aria-pressed=true]")) == ["Stream 2"]
}

type Next = leave_plot | point_at_nothing | zoom | box_view | change_colors

test "whatever is done next, a click is judged by where it was and what was shown" {
  tab = open_known_trace()
  tab.press("b")
  point_to(tab, 12.0, 542.0)
  tab.pointer_down()
  tab.pointer_up()
  match each(Next.leave_plot, :point_at_nothing, :zoom, :box_view, :change_colors) {
    :leave_plot => tab.hover(css("h1"))
    :point_at_nothing => point_to(tab, 42.0, 400.0)
    :zoom => tab.press("+")
    :box_view => tab.press("b")
    :change_colors => tab.press("c")
  }

  settle()
  expect tab.texts(css(".streams [aria-pressed=true]")) == ["Stream 2"]
}
