// What the page makes of blkparse's output.
import test_tabs { BrowserTab, css, role }
import ../driving {
  choose_drive, download, download_header, drives_listed, headline, open_page, plot_text, settle,
}

with test_tabs

const customers_trace = """
  Input file sda.blktrace.0 added
    8,0    0        1     5.000000000   697  Q  WS 1000 + 8 [my app]
    8,0    0        2     5.000010000   697  P   N [my app]
    8,0    0        0     5.000020000     0  m   N cfq697 dispatched a request
    8,0    0        3     5.000100000   697  D  WS 1000 + 8 [my app]
    8,0    1        1     5.000200000   701  D  RA 5000 + 16 [cat]
    8,0    1        2     5.000400000     0  C  RA 5000 + 16 [0]
    8,0    0        4     5.000600000     0  C  WS 1000 + 8 [0]
    8,0    0        5     5.000700000    88  D  FN [kworker/0:1H]
    8,0    0        6     5.000800000     0  C  FN 0 [0]
    8,0    0        7     5.002100000   697  D FWFS 1004 + 8 [my app]
    8,0    0        8     5.002600000     0  C WFS 1004 + 8 [0]
  CPU0 (sda):
   Reads Queued:           0,        0KiB\t Writes Queued:           1,        4KiB
  Events (sda): 11 entries
  """

const two_drives = """
  253,0 0 1 0.0 7 Q W 50 + 8
  8,0 0 1 0.0 7 D W 100 + 8
  8,16 0 1 0.001 7 D W 100 + 8
  8,0 0 2 0.002 0 C W 100 + 8
  8,16 0 2 0.005 0 C W 100 + 8
  8,16 0 3 0.006 7 D R 108 + 8
  8,16 0 4 0.007 0 C R 108 + 8
  """

fn open_events(events: [Str]) -> BrowserTab {
  tab = open_page()
  plot_text(tab, events.map(event => "8,0 0 1 {event}").join("\n"))
  tab
}

fn downloaded_lines(tab: BrowserTab) -> List<Text> {
  csv = download(tab)
  (csv.strip_prefix(download_header) else panic("it has no header")).lines().map(line => Text(line))
}

fn warnings(tab: BrowserTab) -> List<Text> { tab.texts(css(".report .warning")) }

const one_assumed = "This is an estimate, since the latency of 1 request in the trace was assumed."
const nothing_again = "None of the 4 KiB written here was written again."

test "it's read in seconds and blocks, whatever the dialog says" {
  tab = open_page()
  tab.paste(css("h1"), customers_trace)
  expect tab.has_text(css("dialog"), "blkparse")
  tab.type("Times are in", "milliseconds")
  tab.type("Addresses and lengths are in", "bytes")
  tab.click("Plot them")
  settle()
  expect headline(tab) == "Pasted requests: 3 requests in 2.50 ms, leaving out 1 that moved no data"
  expect warnings(tab).is_empty() and drives_listed(tab).is_empty()
  expect tab.texts(css("#depth dd")) == ["0.48", "2"] and tab.texts(css("#blocks dd"))[0] == "28"
  expect tab.texts(css("#rewrites dd")) == ["25.0%", "2 ms", "2 ms"]
  expect downloaded_lines(tab) == [
    "0,1000,8,write,500000,random",
    "100000,5000,16,read,200000,random",
    "2000000,1004,8,write,500000,random",
  ]
}

test "a lost completion leaves a latency assumed, and stray ones are counted" {
  tab = open_events([
    "0.0 7 D W 100 + 8",
    "0.001 7 D W 100 + 8",
    "0.0013 0 C W 100 + 8",
    "0.0014 0 C R 100 + 8",
    "0.0015 0 C W 100 + 16",
  ])
  expect downloaded_lines(tab) == ["0,100,8,write,,random", "1000000,100,8,write,300000,random"]
  expect tab.texts(css("#depth dd")) == ["0.38", "1"]
  expect warnings(tab) == [one_assumed, "This leaves out 2 completions with no issue to pair with."]

  field = tab.bounding_box(css(".field"))
  tab.point_at(css(".field"), field.width / 102.0, field.height / 2.0)
  settle()
  expect tab.texts(css(".readout p"))[1..]
    == ["Issued at 0 s", "In flight for 200 µs", "Its latency was assumed."]
}

test "a requeued issue and a trim are left out" {
  tab = open_events([
    "1.0 7 D W 100 + 8", "1.0001 0 R W 100 + 8", "1.0005 7 D W 100 + 8", "1.0009 0 C W 100 + 8",
    "1.001 0 R W 900 + 8", "1.002 7 D DS 100 + 2048", "1.003 0 C DS 100 + 2048",
  ])
  expect headline(tab) == "Pasted requests: 1 request in 400 µs, leaving out 2 that moved no data"
  expect tab.is_visible(nothing_again) and warnings(tab).is_empty()
  expect downloaded_lines(tab) == ["0,100,8,write,400000,random"]
}

test "events are taken in order of time, and then of line" {
  tab = open_events([
    "0.00035 0 C W 100 + 8", "0.0001 7 D W 100 + 8", "0.0005 0 C W 200 + 8", "0.0005 7 D W 200 + 8",
    "0.0007 7 D R 300 + 8", "0.0007 0 C R 300 + 8",
  ])
  expect downloaded_lines(tab)
    == ["0,100,8,write,250000,random", "400000,200,8,write,,random", "600000,300,8,read,0,random"]
  expect warnings(tab) == [one_assumed, "This leaves out 1 completion with no issue to pair with."]
}

// This starts and ends on the first drive.
fn expect_both_drives(tab: BrowserTab) {
  expect drives_listed(tab) == ["8,16 (2 requests)", "8,0 (1 request)"]
  expect headline(tab) == "Pasted requests, drive 8,16: 2 requests in 6 ms"
  expect downloaded_lines(tab)
    == ["0,100,8,write,4000000,random", "5000000,108,8,read,1000000,random"]
  expect tab.texts(css("#depth dd"))[1] == "1" and tab.is_visible(nothing_again)

  choose_drive(tab, 1)
  expect headline(tab) == "Pasted requests, drive 8,0: 1 request in 2 ms"
  expect downloaded_lines(tab) == ["0,100,8,write,2000000,random"]
  expect tab.texts(css("#depth dd"))[1] == "1" and tab.is_visible(nothing_again)
  choose_drive(tab, 0)
}

test "two drives are paired and measured apart" {
  tab = open_page()
  plot_text(tab, two_drives)
  expect_both_drives(tab)
}

test "after a paste is refused, each of the last trace's drives can still be chosen" {
  set_time_limit(2m)
  tab = open_page()
  plot_text(tab, two_drives)
  tabbed = "# time lba size latency\n0 1000 8 50".replace(" ", "\t")
  for (text, problem) in [
    (
      customers_trace.replace("D  WS 1000 + 8", "D  WS 1000 + x"),
      "Line 5 has “1000 + x” where sector + blocks should be.",
    ),
    (
      customers_trace.replace_first("[my app]\n", "[my app]\nhello\n"),
      "Line 3 can't be read as one of blkparse's events.",
    ),
    (tabbed, "Line 2 has 4 fields, but the header has 5."),
  ] {
    plot_text(tab, text)
    expect tab.texts(role(:alert)) == [problem]
    tab.click("Close")
    expect_both_drives(tab)
  }

  plot_text(tab, tabbed.replace("\n", "\n1\t"))
  expect downloaded_lines(tab) == ["0,1000,8,,50000,random"] and drives_listed(tab).is_empty()
}
