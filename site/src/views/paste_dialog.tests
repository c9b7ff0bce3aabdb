import test_tabs { css, role }
import ../driving { first_headline, headline, open_page, plot_text, settle }

with test_tabs

test "typed requests are read in the chosen units, and can be read again in others" {
  tab = open_page()
  tab.click("Paste requests")
  expect tab.is_disabled("Plot them")
  tab.type("Lines of requests", "5 0 8\n9 8 8\n9 0 0")
  tab.click("Plot them")
  settle()
  expect headline(tab) == "Pasted requests: 2 requests in 204 µs, leaving out 1 that moved no data"

  tab.click("Paste requests")
  tab.type("Times are in", "milliseconds")
  tab.type("Latency if none is given, in µs", "")
  expect tab.is_disabled("Plot them")
  tab.type("Latency if none is given, in µs", "1000")
  tab.click("Plot them")
  settle()
  expect headline(tab).starts_with("Pasted requests: 2 requests in 5 ms")
}

test "a bad line is named, and both the plot and the text are kept" {
  tab = open_page()
  plot_text(tab, "0 0 8\n1 oops 8")
  expect tab.texts(role(:alert)) == ["Line 2 has “oops”, which can't be its address."]
  expect tab.value("Lines of requests") == "0 0 8\n1 oops 8"
  tab.click("Close")
  expect headline(tab) == first_headline
}

test "a unit that's corrected during a load isn't taken for plotted" {
  tab = open_page()
  tab.paste(css("h1"), "0 0 8\n5 8 8")
  tab.click("Plot them")
  tab.type("Times are in", "seconds")
  settle()
  expect headline(tab) == "Pasted requests: 2 requests in 205 µs" and tab.count(css("dialog")) == 1
}

type Change = lines | size_unit | latency | file

test "whatever is changed during a load waits in the dialog, and can then be plotted" {
  (change, expected) = each(
    (Change.lines, "0 s to 200 µs, blocks 5 to 12"),
    (:size_unit, "0 s to 200 µs, blocks 0 to 63"),
    (:latency, "0 s to 7 µs, blocks 0 to 7"),
    (:file, "0 s to 200 µs, blocks 9 to 16"),
  )

  tab = open_page()
  tab.add_file("next.csv", "text/csv", "0,9,8".bytes)
  tab.paste(css("h1"), "0 0 8")
  tab.click("Plot them")
  match change {
    :lines => tab.type("Lines of requests", "0 5 8")
    :size_unit => tab.type("Addresses and lengths are in", "pages")
    :latency => tab.type("Latency if none is given, in µs", "7")
    :file => tab.drop_files("Lines of requests", ["next.csv"])
  }

  settle()
  tab.click("Plot them")
  settle()
  expect tab.texts(css("#edges")) == [expected] and tab.count(css("dialog")) == 0
}

test "many lines scroll in their field, and the keyboard can leave it" {
  tab = open_page()
  tab.paste(css("h1"), "0 1000 8\n".repeat(200))
  expect tab.bounding_box(css("dialog")).height < 600.0
  tab.press_in("Lines of requests", "escape")
  tab.press("tab")
  expect tab.is_focused("Times are in")
}

test "a long paste is kept out of the field" {
  tab = open_page()
  tab.click("Paste requests")
  tab.paste("Lines of requests", "0 1000 8 W 50\n".repeat(8000))
  expect tab.has_text(css(".attachment"), "109 KiB")
  tab.click("Plot them")
  settle()
  expect headline(tab) == "Pasted requests: 8,000 requests in 50 µs"
}

test "a paste is long from its 100,001st byte, and removing it brings the field back" {
  set_time_limit(2m)
  lines = "0,1000,80\n".repeat(10_000)
  tab = open_page()
  tab.click("Paste requests")
  tab.paste("Lines of requests", lines)
  expect tab.value("Lines of requests") == lines

  tab.paste("Lines of requests", "0,0,8")
  tab.paste("Lines of requests", lines + "\n")
  expect tab.texts(css(".attachment strong")) == ["Pasted requests"]
  expect tab.count(css("textarea")) == 0
  tab.click("Remove")
  expect tab.value("Lines of requests") == "0,0,8"
}

test "a header that's typed still applies to a long paste below it" {
  tab = open_page()
  tab.click("Paste requests")
  tab.type("Lines of requests", "time_ms,size,lba,op,latency_ms\n")
  tab.paste("Lines of requests", "0,8,1000,W,50\n".repeat(8000))
  tab.click("Plot them")
  settle()
  expect headline(tab).ends_with(": 8,000 requests in 50 ms")
  expect tab.texts(css("#edges span")) == ["blocks 1,000 to 1,007"]
}

// Each of these reads has its own length, so the distinct blocks say which of them were kept.
const earlier_lines = "# Café\r\n0 0 1 R 50\r\n0 100 2 R 50\r\n"

test "a paste of any length replaces just what's selected in the field" {
  set_time_limit(2m)
  (keys, blocks) = each(("end", "11"), ("ctrl+home", "11"), ("shift+up", "9"), ("ctrl+a", "8"))
  tab = open_page()
  tab.paste(css("h1"), earlier_lines)
  tab.press_in("Lines of requests", "ctrl+end")
  tab.press(keys)
  tab.paste("Lines of requests", "0 1000 8 W 50\n".repeat(each(2, 8000)))
  tab.click("Plot them")
  settle()
  expect tab.texts(css("#blocks dd"))[0] == blocks
}

test "a paste replaces the last trace, unless a key has typed or moved among its lines" {
  set_time_limit(2m)
  (key, is_kept) = each(
    ("#", true),
    ("enter", true),
    ("tab", true),
    ("right", true),
    ("shift", false),
    ("escape", false),
    ("ctrl+c", false),
  )

  tab = open_page()
  plot_text(tab, "0 0 8\n")
  tab.click("Paste requests")
  tab.press(key)
  tab.paste("Lines of requests", "5 8 8")
  lines = tab.value("Lines of requests")
  expect lines.ends_with("5 8 8") and lines.starts_with("0 0 8") == is_kept
}

test "a paste with no text doesn't leave the last trace to be plotted in its place" {
  tab = open_page()
  plot_text(tab, "0 0 8")
  tab.click("Paste requests")
  expect not tab.is_disabled("Plot them")
  tab.paste("Lines of requests", "")
  expect tab.is_disabled("Plot them")
}

test "lines that the field shows apart are read apart" {
  tab = open_page()
  plot_text(tab, "0 0 8\r5 8 8\r\n9 16 8")
  expect headline(tab) == "Pasted requests: 3 requests in 209 µs"
}

test "a file can be dropped on the page, if it's text" {
  tab = open_page()
  tab.add_file("trace.bin", "application/octet-stream", [0xff, 0xfe, 0xff])
  tab.add_file("trace.csv", "text/csv", "time_s,lba,size,latency_s\n1,0,8,2".bytes)
  tab.drop_files(css(".field"), ["trace.bin"])
  settle()
  expect tab.texts(role(:alert)) == ["trace.bin couldn't be read as text."]
  tab.drop_files("Lines of requests", ["trace.csv"])
  settle()
  tab.click("Plot them")
  settle()
  expect headline(tab) == "trace.csv: 1 request in 2 s"
}
