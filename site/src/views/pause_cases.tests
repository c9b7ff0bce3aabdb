// Setting the longest pause, from the dialog to the list and the download.
import test_tabs { BrowserTab, css }
import ../driving {
  change_rule, choose_drive, download, open_page, plot_text, settle, streams_listed,
}

with test_tabs

const header = "time_us,lba,blocks,op,latency_us"

fn open_with(lines: [Text]) -> BrowserTab {
  tab = open_page()
  plot_text(tab, "{header}\n{lines.join("\n")}")
  tab
}

// Twenty writes that are 100 µs apart, but for `extra` more after the tenth.
fn two_bursts(extra: Int, stride: Int = 8, latency: Int = 50) -> List<Text> {
  List.filled_by(20, i => "{100 * i + extra * (i / 10)},{stride * i},8,W,{latency}")
}

fn limit_pauses(tab: BrowserTab, text: Str) { change_rule(tab, "#max-pause", text) }

fn note(tab: BrowserTab) -> Text { tab.texts(css(".streams header p")).join("") }

test "a backup that sleeps is two streams, each at the rate that it ran at" {
  tab = open_with(List.filled_by(2000, i => {
    "{250 * i + 60_000_000 * (i / 1000)},{256 * i},256,R,250"
  }))

  uncut: List<Text> = ["Stream 1 sequential reads 2,000 128 KiB 4.13 MiB/s"]
  expect streams_listed(tab) == uncut and tab.texts(css("#blocks dd"))[0] == "512,000"

  limit_pauses(tab, "1000")
  expect streams_listed(tab)
    == [1, 2].map(n => "Stream {n} sequential reads 1,000 128 KiB 500 MiB/s")
  expect tab.texts(css("#blocks dd"))[0] == "512,000"
  expect download(tab).lines()[1..].map(line => Text(line.cut_last(',').1 else ""))
    == List.filled_by(2000, i => "{1 + i / 1000}")

  limit_pauses(tab, "")
  expect streams_listed(tab) == uncut and note(tab) == "A stream takes 8 steps in a row."
}

test "a pause of exactly the limit doesn't cut a stream" {
  tab = open_with(two_bursts(900))
  limit_pauses(tab, "1")
  expect streams_listed(tab) == ["Stream 1 sequential writes 20 4 KiB 27.4 MiB/s"]
  limit_pauses(tab, "0.999")
  expect streams_listed(tab) == [1, 2].map(n => "Stream {n} sequential writes 10 4 KiB 41.1 MiB/s")
}

test "a stride is cut while it's still in flight, and the depth stays as it was" {
  tab = open_with(two_bursts(5000, stride: 64, latency: 20_000))
  expect streams_listed(tab).size == 1 and tab.texts(css("#depth dd")) == ["14.87", "20"]
  limit_pauses(tab, "1")
  expect streams_listed(tab)
    == [1, 2].map(n => "Stream {n} every 64 blocks writes 10 4 KiB 1.87 MiB/s")
  expect tab.texts(css("#depth dd")) == ["14.87", "20"]
}

test "other requests in between don't shorten a pause" {
  reads = List.filled_by(14, j => "{50 + 500 * j},{1_000_000 + 8 * j},8,R,50")
  tab = open_with(two_bursts(5000) + reads)
  limit_pauses(tab, "1")
  expect streams_listed(tab) == [
    "Stream 2 sequential reads 14 4 KiB 8.35 MiB/s",
    "Stream 1 sequential writes 10 4 KiB 41.1 MiB/s",
    "Stream 3 sequential writes 10 4 KiB 41.1 MiB/s",
  ]
}

test "the limit lasts through a new trace, drive and mixture" {
  set_time_limit(2m)
  tab = open_page()
  limit_pauses(tab, "0.999")
  lines = two_bursts(900).map(line => "{line},sda")
    + two_bursts(5000, stride: 64, latency: 20_000).map(line => "{line},sdb")
  plot_text(tab, "{header},disk\n{lines.join("\n")}")
  expect streams_listed(tab) == [1, 2].map(n => "Stream {n} sequential writes 10 4 KiB 41.1 MiB/s")
  choose_drive(tab, 1)
  expect streams_listed(tab)
    == [1, 2].map(n => "Stream {n} every 64 blocks writes 10 4 KiB 1.87 MiB/s")

  limited = "A stream takes 8 steps in a row. It may pause for up to 0.999 ms."
  expect note(tab) == limited
  tab.click("Change the rule")
  expect tab.value(css("#max-pause")) == "0.999"
  tab.click("Cancel")

  tab.click("Generate a mixture")
  tab.click("Generate")
  settle()
  expect tab.has_text(css(".masthead p"), "Generated mixture") and note(tab) == limited
}
