// What the page tests share.
import test_tabs { BrowserTab, css, open_tab, wait }

pub const first_headline = "Generated mixture: 1,000 requests in 59.7 ms"

// The page as it opens, with a mixture that's small enough to be quick.
pub fn open_page() -> BrowserTab {
  tab = open_tab("/?requests=1000")
  settle()
  tab
}

// Lets the worker finish its jobs.
pub fn settle() { wait(200ms) }

pub fn plot_text(tab: BrowserTab, text: Str) {
  tab.paste(css("h1"), text)
  tab.click("Plot them")
  settle()
}

pub fn headline(tab: BrowserTab) -> Text { tab.texts(css(".masthead p")).join("") }

// The requests and the distinct blocks, and then the share, median and soonest of any rewrites.
pub fn figures(tab: BrowserTab) -> List<Text> {
  tab.texts(css("#census dd"))[..1]
    + tab.texts(css("#blocks dd"))[..1]
    + tab.texts(css("#rewrites dd"))
}

pub fn drives_listed(tab: BrowserTab) -> List<Text> { tab.texts(css(".chooser option")) }

pub fn choose_drive(tab: BrowserTab, position: Int) {
  tab.type(css(".chooser select"), "{position}")
  settle()
}

// This leaves the worker busy with the new rule.
pub fn submit_rule(tab: BrowserTab, field: Str, text: Str) {
  tab.click("Change the rule")
  tab.type(css(field), text)
  tab.click("Find streams")
}

pub fn change_rule(tab: BrowserTab, field: Str, text: Str) {
  submit_rule(tab, field, text)
  settle()
}

pub fn streams_listed(tab: BrowserTab) -> List<Text> { tab.texts(css("tbody tr:has(.pick)")) }

pub const download_header = "time_ns,sector,sectors,op,latency_ns,stream\n"

pub fn download(tab: BrowserTab) -> Text {
  tab.click("Download these requests, with their streams")
  settle()
  tab.downloads().last()?.text() else panic("nothing was downloaded")
}

// Over 100 ms and 1,000 blocks, this has two streams and four random requests:
// - 9 sequential writes of 10 blocks from block 100, one every 10 ms from 0.
// - 9 reads of 5 blocks from block 500 with a stride of 40, one every 10 ms from 2 ms.
// - Two writes at 25 and 33 ms, which overlap each other and the first stream's blocks.
// - A read at each end of the addresses.
pub fn known_trace() -> Text {
  var text = "time_ms,address,length,op,latency_ms\n"
  for step in 0..9 {
    text.add("{10 * step},{100 + 10 * step},10,W,4\n{10 * step + 2},{500 + 40 * step},5,R,4\n")
  }

  text + "25,105,20,W,10\n33,120,15,W,1\n50,0,8,R,2\n95,992,8,R,5\n"
}

pub fn open_known_trace() -> BrowserTab {
  tab = open_page()
  plot_text(tab, known_trace())
  tab
}

// The pixel for a time and an address of the known trace, while all of it is in view.
pub fn pixel_for(tab: BrowserTab, milliseconds: F64, address: F64) -> (F64, F64) {
  field = tab.bounding_box(css(".field"))
  (field.width * (milliseconds + 1.0) / 102.0, field.height * (1010.0 - address) / 1020.0)
}

pub fn point_to(tab: BrowserTab, milliseconds: F64, address: F64) {
  (x, y) = pixel_for(tab, milliseconds, address)
  tab.point_at(css(".field"), x, y)
}

// What's at the plot's edges, as someone would work it out with a ruler from the axes' labels.
pub fn axes(tab: BrowserTab) -> Text {
  field = tab.bounding_box(css(".field"))
  across = tab.bounding_boxes(css(".times span")).map(box => box.x + box.width / 2.0)
  up = tab.bounding_boxes(css(".addresses span")).map(box => box.y + box.height / 2.0)
  (times, addresses) = (tab.texts(css(".times span")), tab.texts(css(".addresses span")))
  (left, right) =
    (read_off(times, across, field.x, 0.5), read_off(times, across, field.x + field.width, 0.5))
  (bottom, top) =
    (read_off(addresses, up, field.y + field.height, 5.0), read_off(addresses, up, field.y, 5.0))
  "{left} to {right} ms, blocks {bottom} to {top}"
}

fn read_off(labels: [Text], places: [F64], place: F64, precision: F64) -> F64 {
  values = labels.map(
    label => label.replace(",", "").replace(" ms", "").to_float() else panic("a label is a number")
  )
  last = values.size - 1
  value = values[0] + (place - places[0]) * (values[last] - values[0]) / (places[last] - places[0])
  (value / precision).round() * precision
}

pub fn set_edges(tab: BrowserTab, from: Str, to: Str, first: Str, last: Str) {
  tab.click("Set edges")
  tab.type("From, in seconds", from)
  tab.type("Until, in seconds", to)
  tab.type("First block", first)
  tab.type("Last block", last)
  tab.click("Measure")
  settle()
}

pub fn color_for(tab: BrowserTab, milliseconds: F64, address: F64) -> (Int, Int, Int) {
  settle()
  (x, y) = pixel_for(tab, milliseconds, address)
  color = tab.color_at(css("canvas"), x, y)
  (color.r, color.g, color.b)
}
