// What the page makes of a trace's header, and of the drives that it names.
import test_tabs { BrowserTab, css }
import ../driving { drives_listed, headline, open_page, plot_text }

with test_tabs

// The requests and the distinct blocks, and then the share, median and soonest of any rewrites.
fn figures(tab: BrowserTab) -> List<Text> {
  tab.texts(css("#census dd"))[..1]
    + tab.texts(css("#blocks dd"))[..1]
    + tab.texts(css("#rewrites dd"))
}

test "a header in a comment gives the units" {
  tab = open_page()
  plot_text(
    tab,
    "# time_ms,offset_bytes,size_bytes,op,latency_ms\n0,0,4096,W,1\n5,4096,4096,W,1\n20,0,4096,W,1",
  )
  expect figures(tab) == ["3", "16", "33.3%", "20 ms", "20 ms"]
}

test "the last comment that's a header gives the order of the columns" {
  tab = open_page()
  comments = "# made on host 7\n# time_us lba size\n## time_us size lba\n# time is from boot\n"
  plot_text(tab, comments + "0 8 1000\n5 8 2000")
  expect figures(tab) == ["2", "16"]
}

test "a comment is ignored above an ordinary header, below a request, or if it's prose" {
  tab = open_page()
  for text in [
    "# time_ms,size,lba\ntime_us,lba,size\n0,1000,8\n5,1000,8",
    "0,1000,8\n# time_ms,size,lba\n5,1000,8",
    "# each line has a time, an address and a length\n0,1000,8\n5,1000,8",
  ] {
    plot_text(tab, text)
    expect figures(tab) == ["2", "8", "50.0%", "5 µs", "5 µs"] and tab.count(css("dialog")) == 0
  }
}

test "a short line under a header that's lined up with tabs is refused, and the plot stays" {
  tab = open_page()
  plot_text(tab, "0,0,8\n5,8,8")
  plot_text(tab, "time_us\t\tlba\tblocks\tlatency_us\n0\t1000\t8\t50")
  expect tab.texts(css("[role=alert]")) == ["Line 2 has 4 fields, but the header has 5."]
  tab.click("Close")
  expect figures(tab) == ["2", "16"]
}

fn two_writes_under(title: Str) -> Text {
  "time_ms,{title},op,lba,blocks,latency_ms\n0,sda,W,100,8,2\n1,sdb,W,100,8,2"
}

test "a trace of two drives is plotted one drive at a time" {
  tab = open_page()
  texts = ["disk", "DiskNumber", "device_id", "Volume ID", "LUN"].map(two_writes_under)
  for text in texts + ["# " + texts[0]] {
    plot_text(tab, text)
    expect tab.count(css("dialog")) == 0 and figures(tab) == ["1", "8"]
    expect drives_listed(tab) == ["sda (1 request)", "sdb (1 request)"]
  }
}

test "long names are shown whole, even on a phone, since they may differ only at the end" {
  tab = open_page()
  tab.resize(390, 800)
  name = "nvme_Example_Solid_State_Drive_0123456789abcdef_"
  plot_text(tab, "time,disk,lba,size\n0,{name}1,0,8\n0,{name}2,0,8")
  expect drives_listed(tab) == ["{name}1 (1 request)", "{name}2 (1 request)"]
  expect headline(tab).contains("{name}1")
  expect not tab.overflows_horizontally(css("html, .masthead p"))
}

test "two processes on one drive are measured together" {
  tab = open_page()
  plot_text(tab, two_writes_under("process"))
  expect figures(tab) == ["2", "8", "50.0%", "1 ms", "1 ms"]
}

test "neither an empty field nor a line that's left out names a second drive" {
  tab = open_page()
  header = "time_ms,disk,op,lba,blocks,latency_ms\n"
  plot_text(tab, header + "0,sda,W,100,8,2\n1,sdb,F,0,0,2\n3,,W,100,8,2\n6,sda,R,108,8,2")
  expect headline(tab) == "Pasted requests: 3 requests in 8 ms, leaving out 1 that moved no data"
  expect figures(tab) == ["3", "16", "50.0%", "3 ms", "3 ms"]
}
