import random { Rng }
import ../rules/request { Request }
import ./pasted
import ./samples { blocks_in, one_read, pick, requests_in }

test "the chosen units apply unless the header has its own" {
  chosen = Assumptions { time_unit: :nanoseconds, size_unit: :pages }
  expect requests_in("7 2 1 R 1500", assumptions: chosen) == [one_read]
  expect requests_in("time sector sectors op lat_us\n7 16 8 R 1.5", assumptions: chosen)
    == [one_read]
}

test "a unit in brackets belongs to the title before it, even where spaces separate them" {
  expect requests_in("Time (ms) LBA Size Latency [ns]\n7 16 8 1500")
    == [Request { ..one_read, operation: :write, is_operation_assumed: true }]
}

test "a unit in one title doesn't carry to its partner" {
  expect requests_in("start_time_ns,lba,size,op,end_time\n1000,1000,8,W,2000")[0].latency
    == 1_999_000
}

test "the first of two titles for one thing wins" {
  expect blocks_in("time,block,lba,size\n0,7,1000,8") == [(7, 8)]
}

// Whatever a table looks like, its requests are read as they were meant, or else it's refused.
// This is one column of a table that has one row.
data Entry { title: Text, value: Text }

const meant = Request {
  time: 0,
  address: 16,
  length: 8,
  operation: :write,
  latency: 3_000_000,
  is_operation_assumed: true,
}

// The request, and up to two columns that the page doesn't know, in any order. All those hold
// numbers, so that one could pass for another.
fn draw_table(edit rng: Rng) -> List<Entry> {
  var table: List<Entry> = [
    Entry { title: pick(edit rng, ["time", "Time (ms)", "ts [s]"]), value: "7" },
    Entry { title: pick(edit rng, ["lba", "Offset (sectors)"]), value: "16" },
    Entry { title: pick(edit rng, ["sectors", "Size [sectors]"]), value: "8" },
    Entry { title: pick(edit rng, ["latency_ms", "Latency (ms)"]), value: "3" },
  ]

  for _ in 0..rng.below(3) { table.push(Entry { title: "pid", value: "77" }) }
  rng.shuffle(edit table)
  table
}

fn with_entry(take table: List<Entry>, entry: Entry, edit rng: Rng) -> List<Entry> {
  table.insert(rng.below(table.size + 1), entry)
  table
}

fn titles_of(table: [Entry], separator: Str) -> Text {
  table.map(entry => entry.title).join(separator)
}

fn values_of(table: [Entry], separator: Str) -> Text {
  table.map(entry => entry.value).join(separator)
}

fn requests_if_read(text: Str) -> List<Request>? {
  drives = pasted.read(text, Assumptions {}) catch _ { return none }
  drives.flat_map(drive => drive.requests)
}

fn read_back(table: [Entry], separator: Str) -> List<Request>? {
  requests_if_read("{titles_of(table, separator)}\n{values_of(table, separator)}")
}

test "any table whose fields can be told apart is read as it was meant" (seed: u32) {
  var rng = random.new(seed)
  table = draw_table(edit rng)
  separator = each(",", ", ", ";", "\t", " ")
  expect read_back(table, separator) == [meant]
  if separator == " " { return }

  note = pick(edit rng, ["", "5 6", "5\" disk", "\"5{separator}6\"", "\"\"\"5\"\"{separator}6\""])
  expect read_back(with_entry(table, Entry { title: "my note", value: note }, edit rng), separator)
    == [meant]
}

fn draw_quoted(edit rng: Rng, opening: Str) -> Text {
  pieces =
    List.filled_by(rng.below(6), _ => pick(edit rng, [",", ";", "\t", " ", "\"\"", "5", "#"]))
  "\"{opening}{pieces.join("")}\""
}

test "what's in quotes never changes what's read, in a remark or its title" (seed: u32) {
  var rng = random.new(seed), table = draw_table(edit rng)
  for _ in 0..rng.between(1, 3) {
    remark = Entry { title: draw_quoted(edit rng, "note"), value: draw_quoted(edit rng, "") }
    table = with_entry(table, remark, edit rng)
  }

  table = with_entry(table, Entry { title: "bay", value: each("5", "5\"") }, edit rng)
  separator = each(",", ", ", ";", "\t", " ")
  text = "{each("", "# ")}{titles_of(table, separator)}\n{values_of(table, separator)}"
  expect requests_if_read(text + pick(edit rng, ["", "\r\n"])) == [meant]
}

test "a quoted remark that goes on to more lines never makes a request of one" (seed: u32) {
  var rng = random.new(seed)
  (table, separator) = (draw_table(edit rng), each(",", ";", "\t", " "))
  line = values_of(table, separator) + separator
  ending = draw_quoted(edit rng, "\n{line}x".repeat(each(1, 2)))
  text = "{titles_of(table, separator)}{separator}note\n{line}{ending}"
  expect (requests_if_read(text) else [meant]) == [meant]
}

test "a title or a value that falls apart never changes what's read" (seed: u32) {
  var rng = random.new(seed)
  separator = each(",", ";", "\t", " ")
  flawed = each(
    Entry { title: "note", value: "5{separator}6" },
    Entry { title: "note", value: "" },
    Entry { title: "my note", value: "5" },
  )

  table = with_entry(draw_table(edit rng), flawed, edit rng)
  expect (read_back(table, separator) else [meant]) == [meant]
}

// None of these would be accepted as a header.
const remarks: List<Text> = [
  "",
  "#",
  "# made on host 7",
  "# time is from boot",
  "#time,lba",
  "# time size lba 512",
  "# 0,8,16",
  "# each line has a time, an address and a length",
]

// Up to three lines of comments. With `has_headers`, about half are other tables' headers.
fn draw_comments(edit rng: Rng, has_headers: Bool) -> Text {
  var comments = ""
  for _ in 0..rng.below(4) {
    if has_headers and rng.below(2) == 0 {
      comments.add("# {titles_of(draw_table(edit rng), pick(edit rng, [",", " "]))}\n")
    } else {
      comments.add("{remarks[rng.below(remarks.size)]}\n")
    }
  }

  comments
}

test "a table is read by its own header, in a comment or not, whatever comments are around" (
  seed: u32,
) {
  var rng = random.new(seed)
  table = draw_table(edit rng)
  separator = each(",", ";", "\t", " ")
  marks = each("", "#", "# ", " ###  ", "# # ")
  text = draw_comments(edit rng, true)
    + "{marks}{titles_of(table, separator)}\n"
    + draw_comments(edit rng, marks.is_empty())
    + "{values_of(table, separator)}\n"
    + draw_comments(edit rng, true)
    + values_of(table, separator)
  expect requests_if_read(text.replace("\n", pick(edit rng, ["\n", "\r\n"]))) == [meant, meant]
}

test "a header in a comment accepts and refuses just what an ordinary one does" (seed: u32) {
  var rng = random.new(seed)
  separator = each(",", ";", "\t", " ")
  odd = Entry {
    title: pick(edit rng, ["", "note", "my note", "size"]),
    value: pick(edit rng, ["", "5", "5{separator}6"]),
  }

  table = with_entry(draw_table(edit rng), odd, edit rng)
  text = "{titles_of(table, separator)}\n{values_of(table, separator)}"
  expect requests_if_read("#{text}") == requests_if_read(text)
}

test "what only lines up or labels a header never moves a value to another title" (seed: u32) {
  var rng = random.new(seed)
  separator = each(",", ";", "\t", " ")
  table = draw_table(edit rng)
  var padded = copy table
  for _ in 0..rng.below(3) {
    padded.insert(rng.below(padded.size), Entry { title: pick(edit rng, ["", " "]), value: "5" })
  }

  marks = each("", "#", "# ")
  if not marks.is_empty() and rng.below(2) == 0 {
    padded.insert(0, Entry { title: pick(edit rng, ["fields", "Columns:"]), value: "5" })
  }

  header = marks + titles_of(padded, separator)
  expect (requests_if_read("{header}\n{values_of(table, separator)}") else [meant]) == [meant]
  if separator != " " {
    expect requests_if_read("{header}\n{values_of(padded, separator)}") == [meant]
  }
}
