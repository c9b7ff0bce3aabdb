import test_tabs { css }
import ../driving {
  download, download_header, open_known_trace, open_page, plot_text, set_edges, settle,
}

with test_tabs

test "with no box, the whole trace is measured" {
  tab = open_known_trace()

  // 18 of the 22 requests are in streams, and 11 are writes.
  expect tab.texts(css("#census dd")) == ["22", "81.8%", "50.0%"]
  expect tab.is_visible("in 2 streams")
  widths = tab.bounding_boxes(css(".makeup .swatch")).map(box => box.width)
  expect widths.map(width => (22.0 * width / widths.sum()).round()) == [9.0, 9.0, 4.0]

  // The latencies come to 90 ms, and at 33 ms both streams and both random writes are in flight.
  expect tab.texts(css("#depth dd")) == ["0.90", "4"]
  expect tab.texts(css("figcaption span")) == ["4", "0"]
  expect (tab.attribute(css("polygon.inside"), "points") else "").contains(
    " 33,1.00 33,0.00 34,0.00 34,2.00 "
  )

  // The streams touch 90 and 45 blocks, and the random reads 16. The random writes add no new ones.
  expect tab.texts(css("#blocks dd")) == ["151", "93 KiB", "1.23"]
  expect tab.is_visible("or 75.5 KiB")

  // Of 125 blocks written, 5 each were overwritten after 3, 5, 8, 13 and 25 ms, and 10 after 15.
  expect tab.texts(css("#rewrites dd")) == ["28.0%", "13 ms", "3 ms"]
  expect tab.texts(css("#rewrites li")) == [
    "under 1 ms 0%", "1–10 ms 12.0%", "10–100 ms 16.0%", "0.1–1 s 0%", "1–10 s 0%",
    "10 s or more 0%", "never 72.0%",
  ]
  track = tab.bounding_boxes(css("#rewrites li div"))[0].width
  bars = tab.bounding_boxes(css("#rewrites li:not(.unused) .swatch"))
  expect bars.map(bar => (100.0 * bar.width / track).round()) == [12.0, 16.0, 72.0]
  expect tab.is_visible("The rewrites fell on 30 distinct blocks.")
  expect tab.count(css(".report .warning")) == 0
}

test "figures that rest on an assumption say so" {
  tab = open_page()
  plot_text(tab, "0 0 8\n100 4 8 R")
  expect tab.texts(css("#depth dd")) == ["1.33", "2"]
  expect tab.texts(css("#blocks dd")) == ["12", "8 KiB", "1.33"]
  expect tab.is_visible("None of the 4 KiB written here was written again.")
  expect tab.texts(css(".report .warning")) == [
    "This is an estimate, since the latency of 2 requests in the trace was assumed.",
    "A write was assumed for 1 request in the trace with no R or W.",
  ]
}

test "the download has the box's requests, and names their streams" {
  tab = open_known_trace()
  set_edges(tab, "0.02", "0.03", "110", "600")
  expect download(tab).lines() == [
    "time_ns,sector,sectors,op,latency_ns,stream",
    "20000000,120,10,write,4000000,1",
    "22000000,580,5,read,4000000,2",
    "25000000,105,20,write,10000000,random",
  ]
}

test "a download leaves out what was assumed, so it's pasted back with the same warnings" {
  tab = open_page()
  plot_text(tab, "0,0,8,R,40\n50,0,8\n60,8,8,R\n70,16,8,,0")
  (figures, csv) = (tab.texts(css(".report dd, .report .warning")), download(tab))
  expect csv
    == download_header
      + "0,0,8,read,40000,random\n50000,0,8,,,random\n60000,8,8,read,,random\n70000,16,8,,0,random\n"

  plot_text(tab, csv)
  expect tab.texts(css(".report dd, .report .warning")) == figures
  expect tab.texts(css("#depth dd")) == ["1.69", "2"]
  expect tab.texts(css(".report .warning")) == [
    "This is an estimate, since the latency of 2 requests in the trace was assumed.",
    "A write was assumed for 2 requests in the trace with no R or W.",
  ]

  tab.click("Paste requests")
  tab.type("Latency if none is given, in µs", "5")
  tab.click("Plot them")
  settle()
  expect tab.texts(css("#depth dd"))[1] == "1"
}

test "what was assumed stays with its request, when they're sorted or boxed" {
  tab = open_page()
  plot_text(tab, "30,16,8\n10,0,8,W,200\n20,8,8,W")
  expect download(tab)
    == download_header + "0,0,8,write,200000,random\n10000,8,8,write,,random\n20000,16,8,,,random\n"
  set_edges(tab, "0", "1", "8", "15")
  expect download(tab) == download_header + "10000,8,8,write,,random\n"
}

test "an assumed write is in a stream of writes, but isn't downloaded as one" {
  tab = open_page()
  plot_text(tab, List.filled_by(9, i => "{10 * i},{8 * i},8{[",W", ""][i % 2]}").join("\n"))
  expect tab.texts(css("#census dd")) == ["9", "100%", "100%"] and tab.is_visible("in 1 stream")
  expect download(tab)
    == download_header
      + List.filled_by(9, i => "{10_000 * i},{8 * i},8,{["write", ""][i % 2]},,1\n").join("")
}
