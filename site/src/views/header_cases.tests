// What the page makes of a trace's header.
import test_tabs { css }
import ../driving { figures, open_page, plot_text }

with test_tabs

test "a header in a comment gives the units" {
  tab = open_page()
  plot_text(
    tab,
    "# time_ms,offset_bytes,size_bytes,op,latency_ms\n0,0,4096,W,1\n5,4096,4096,W,1\n20,0,4096,W,1",
  )
  expect figures(tab) == ["3", "16", "33.3%", "20 ms", "20 ms"]
}

test "the last comment that's a header gives the order of the columns" {
  tab = open_page()
  comments = "# made on host 7\n# time_us lba size\n## time_us size lba\n# time is from boot\n"
  plot_text(tab, comments + "0 8 1000\n5 8 2000")
  expect figures(tab) == ["2", "16"]
}

test "a comment is ignored above an ordinary header, below a request, or if it's prose" {
  tab = open_page()
  for text in [
    "# time_ms,size,lba\ntime_us,lba,size\n0,1000,8\n5,1000,8",
    "0,1000,8\n# time_ms,size,lba\n5,1000,8",
    "# each line has a time, an address and a length\n0,1000,8\n5,1000,8",
  ] {
    plot_text(tab, text)
    expect figures(tab) == ["2", "8", "50.0%", "5 µs", "5 µs"] and tab.count(css("dialog")) == 0
  }
}

test "a short line under a header that's lined up with tabs is refused, and the plot stays" {
  tab = open_page()
  plot_text(tab, "0,0,8\n5,8,8")
  plot_text(tab, "time_us\t\tlba\tblocks\tlatency_us\n0\t1000\t8\t50")
  expect tab.texts(css("[role=alert]")) == ["Line 2 has 4 fields, but the header has 5."]
  tab.click("Close")
  expect figures(tab) == ["2", "16"]
}
