import test_tabs { BrowserTab, css, role }
import ../driving {
  change_rule, choose_drive, download, download_header, drives_listed, figures, headline, open_page,
  plot_text, set_edges, settle, submit_rule,
}

with test_tabs

fn two_writes_under(title: Str) -> Text {
  "time_ms,{title},op,lba,blocks,latency_ms\n0,sda,W,100,8,2\n1,sdb,W,100,8,2"
}

test "a trace of two drives is plotted one drive at a time" {
  tab = open_page()
  texts = ["disk", "DiskNumber", "device_id", "Volume ID", "LUN"].map(two_writes_under)
  for text in texts + ["# " + texts[0]] {
    plot_text(tab, text)
    expect tab.count(css("dialog")) == 0 and figures(tab) == ["1", "8"]
    expect drives_listed(tab) == ["sda (1 request)", "sdb (1 request)"]
  }
}

test "two processes on one drive are measured together" {
  tab = open_page()
  plot_text(tab, two_writes_under("process"))
  expect figures(tab) == ["2", "8", "50.0%", "1 ms", "1 ms"]
}

test "neither an empty field nor a line that's left out names a second drive" {
  tab = open_page()
  header = "time_ms,disk,op,lba,blocks,latency_ms\n"
  plot_text(tab, header + "0,sda,W,100,8,2\n1,sdb,F,0,0,2\n3,,W,100,8,2\n6,sda,R,108,8,2")
  expect headline(tab) == "Pasted requests: 3 requests in 8 ms, leaving out 1 that moved no data"
  expect figures(tab) == ["3", "16", "50.0%", "3 ms", "3 ms"]
}

const two_disks = "time_ms,disk,op,lba,blocks,latency_ms\n0,sdb,W,100,8,2\n1,sda,W,100,8,2"

test "drives that tie are listed as they come, and each starts at its own first request" {
  tab = open_page()
  plot_text(tab, two_disks)
  expect drives_listed(tab) == ["sdb (1 request)", "sda (1 request)"]
  expect headline(tab) == "Pasted requests, drive sdb: 1 request in 2 ms"
  expect download(tab) == download_header + "0,100,8,write,2000000,random\n"
  choose_drive(tab, 1)
  expect headline(tab) == "Pasted requests, drive sda: 1 request in 2 ms"
  expect download(tab) == download_header + "0,100,8,write,2000000,random\n"
}

test "a request with no drive among several is refused, and the plotted drive stays" {
  tab = open_page()
  plot_text(tab, two_disks)
  choose_drive(tab, 1)
  before = (headline(tab), drives_listed(tab), tab.texts(css(".report dd")))
  plot_text(tab, two_disks + "\n2,,W,100,8,2")
  expect tab.texts(role(:alert))
    == ["Line 4 has nothing under “disk”, where others name several drives."]
  tab.click("Close")
  expect (headline(tab), drives_listed(tab), tab.texts(css(".report dd"))) == before
}

const three_luns = "time,disk,lun,lba,blocks\n0,a,0,100,8\n1,a,1,100,8\n2,b,0,100,8\n3,a,1,100,8"

test "a table's drive columns name the drive together" {
  tab = open_page()
  plot_text(tab, three_luns)
  expect drives_listed(tab)
    == ["disk a, lun 1 (2 requests)", "disk a, lun 0 (1 request)", "disk b, lun 0 (1 request)"]
  expect headline(tab) == "Pasted requests, drive disk a, lun 1: 2 requests in 202 µs"
  expect tab.texts(css("#rewrites dd")) == ["50.0%", "2 µs", "2 µs"]
}

test "long names are shown whole, even on a phone, since they may differ only at the end" {
  tab = open_page()
  tab.resize(390, 800)
  name = "nvme_Example_Solid_State_Drive_0123456789abcdef_"
  plot_text(tab, "time,disk,lba,size\n0,{name}1,0,8\n0,{name}2,0,8")
  expect drives_listed(tab) == ["{name}1 (1 request)", "{name}2 (1 request)"]
  expect headline(tab).contains("{name}1")
  expect not tab.overflows_horizontally(css("html, .masthead p"))
}

test "warnings are the plotted drive's, and the lines left out are the whole paste's" {
  tab = open_page()
  plot_text(tab, "time,disk,lba,size,op,latency\n0,a,0,8,W,5\n1,b,0,8\n2,c,0,0,F\n3,a,8,8,W,5")
  expect headline(tab).ends_with("a: 2 requests in 8 µs, leaving out 1 that moved no data")
  expect tab.count(css(".report .warning")) == 0
  choose_drive(tab, 1)
  expect headline(tab).ends_with("b: 1 request in 200 µs, leaving out 1 that moved no data")
  expect tab.count(css(".report .warning")) == 2
}

fn is_zoomed_boxed_and_picked(tab: BrowserTab) -> List<Bool> {
  [
    tab.is_enabled("Show everything"),
    tab.is_visible("In the box"),
    tab.count(css(".streams [aria-pressed=true]")) == 1,
  ]
}

test "choosing a drive keeps the rule, and clears the zoom, the box and the picked stream" {
  set_time_limit(2m)
  tab = open_page()
  submit_rule(tab, "#reach", "1")
  lines = List.filled_by(18, i => "{10 * i},{["sda", "sdb"][i % 2]},{8 * i},8,W")
  plot_text(tab, "time,disk,lba,blocks,op\n" + lines.join("\n"))
  for position, name in ["sda", "sdb"] {
    choose_drive(tab, position)
    expect headline(tab) == "Pasted requests, drive {name}: 9 requests in 360 µs"
    expect tab.texts(css("tbody tr:has(.pick) td"))[..4]
      == ["Stream 1", "every 16 blocks", "writes", "9"]
    expect tab.count(css(".pick")) == 1 and tab.texts(css("#blocks dd"))[0] == "72"
    expect is_zoomed_boxed_and_picked(tab) == [false, false, false]

    tab.click("Zoom in on time")
    set_edges(tab, "0", "0.0001", "0", "50")
    tab.click(css(".pick"))
    expect is_zoomed_boxed_and_picked(tab) == [true, true, true]
  }

  tab.click("Change the rule")
  expect tab.value(css("#reach")) == "1"
  tab.click("Cancel")
  tab.click("Generate a mixture")
  tab.click("Generate")
  settle()
  expect headline(tab).starts_with("Generated mixture: ") and tab.count(css(".chooser")) == 0
}

test "the last of several quick choices is plotted, and a new rule keeps it" {
  tab = open_page()
  plot_text(tab, three_luns)
  for position in ["1", "0", "2"] { tab.type(css(".chooser select"), position) }
  change_rule(tab, "#reach", "1")
  expect headline(tab).contains("disk b, lun 0") and tab.value(css(".chooser select")) == "2"
}

test "a new trace opens on its first drive, even if one of the last trace's is chosen meanwhile" {
  tab = open_page()
  plot_text(tab, three_luns)
  tab.paste(css("h1"), two_disks)
  tab.click("Plot them")
  tab.click("Close")
  expect drives_listed(tab).size == 3
  tab.type(css(".chooser select"), "2")
  settle()
  expect headline(tab).contains("drive sdb") and tab.value(css(".chooser select")) == "0"
}

test "typing a drive's name in the chooser isn't taken for shortcuts" {
  tab = open_page()
  plot_text(tab, two_disks)
  for key in ["a", "b"] { tab.press_in(css(".chooser select"), key) }
  settle()
  expect is_zoomed_boxed_and_picked(tab) == [false, false, false]
}
