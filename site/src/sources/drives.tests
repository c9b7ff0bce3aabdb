// Requests for different drives are never read together, and those for one are read as if they were
// alone.
import random { Rng }
import ../rules/request { Address }
import ./assumptions { Assumptions }
import ./pasted
import ./samples { pick }

type Outcome = accepted(List<Drive>) | refused(Text)

fn outcome_of(rows: [List<Text>], separator: Str) -> Outcome {
  text = rows.map(row => row.join(separator)).join("\n")
  :accepted(pasted.read(text, Assumptions {}) catch problem { return :refused(problem.message) })
}

fn listed_for(rows: [List<Text>], separator: Str) -> List<(Text, Int)> {
  :accepted(listed) = outcome_of(rows, separator) else return []
  listed.map(drive => (drive.name, drive.requests.size))
}

fn without_names(outcome: Outcome) -> Outcome {
  :accepted(listed) = outcome else return outcome
  :accepted(listed.map(drive => Drive { ..drive, name: "" }))
}

fn draw_drive_title(edit rng: Rng) -> Text {
  title = pick(edit rng, ["device", "dev", "Disk", "drive", "Volume", "LUN", "nsid"])
    + pick(edit rng, ["", "id", "Name", "_number", " ID", "-name", " (number)", "[id]"])
  if rng.below(4) == 0 { title.upper_ascii() } else { title }
}

// Row 0 is the header, and only the rows in `kept` count.
fn has_several_names(rows: [List<Text>], kept: [Int], column: Int) -> Bool {
  Set.of(kept.map(row => rows[row][column]).filter(name => name != "")).size > 1
}

// Each drive's requests are those of a table that has only its lines, and no drive columns.
fn each_alone(plain: [List<Text>], groups: [List<Int>], left_out: Int) -> Outcome {
  var listed = List<Drive>()
  for group in groups.sorted_by(group => (-group.size, group[0])) {
    :accepted([drive]) = outcome_of(([0] + group).map(row => plain[row]), ",")
      else panic("a table with no drive columns is one drive's")
    listed.push(Drive { ..drive, caveats: Caveats { ..drive.caveats, left_out } })
  }

  if listed.is_empty() { :refused("There are no reads or writes here.") } else { :accepted(listed) }
}

test "each of a table's drives is read as if alone, unless a request leaves its drive in doubt" (
  seed: u32,
) {
  var rng = random.new(seed)
  var rows: List<List<Text>> = [["time", "lba", "size", "op"]], kept = List<Int>()
  for row in 1..=rng.between(1, 8) {
    (size, operation) = (pick(edit rng, ["8", "8", "8", "0"]), pick(edit rng, ["W", "R", "", "F"]))
    rows.push(["{rng.below(9)}", "{row}", size, operation])
    if size != "0" and operation != "F" { kept.push(row) }
  }

  separator = each(",", ";", "\t")
  plain = copy rows
  var drives = List<Int>(), at = 0
  for _ in 0..rng.between(1, 3) {
    at = rng.between(at, rows[0].size)
    is_drive = rng.below(4) > 0
    if is_drive { drives.push(at) }
    other_title =
      pick(edit rng, ["process", "id", "disk_ms", "Device (bytes)", "devices", "my disk"])
    rows[0].insert(at, if is_drive { draw_drive_title(edit rng) } else { other_title })
    names = pick(edit rng, ["sda,sda,sda,,,sdb,SDA,0,00", "sda,", "sda,sdb", "sda,SDA,0,00"])
    for edit row in rows[1..] { row.insert(at, pick(edit rng, names.split(',').list())) }

    at += 1
  }

  telling = drives.filter(column => has_several_names(rows, kept, column))
  refusals = telling.filter_map(column => {
    row = try kept.first_where(row => rows[row][column] == "")
    some(
      Outcome.refused(
        "Line {row + 1} has nothing under “{rows[0][column]}”, where others name several drives."
      )
    )
  })

  rows[0][0] = each("", "# ") + rows[0][0]
  outcome = without_names(outcome_of(rows, separator))
  if refusals.is_empty() {
    groups = kept.group_by(row => telling.map(column => rows[row][column])).values()
    expect outcome == each_alone(plain, groups, rows.size - 1 - kept.size)
  } else {
    expect outcome == refusals[0]
  }
}

test "an empty field stands for its column's only name, even above that name" {
  rows: List<List<Text>> = [
    ["time,lba,size,disk,LUN,nsid"],
    ["0,0,8,a,,"],
    ["0,0,8,b,,"],
    ["0,0,8,b,7,"],
    ["0,0,8,b"],
  ]
  expect listed_for(rows, "") == [("disk b, LUN 7", 3), ("disk a, LUN 7", 1)]
}

test "names that would read alike if they were joined are still two drives" {
  rows: List<List<Text>> = [["time;lba;size;disk;lun"], ["0;0;8;a, lun b;c"], ["0;0;8;a;b, lun c"]]
  expect listed_for(rows, "").map(((_, requests)) => requests) == [1, 1]
}

test "the limit of 52 days is on each drive, and one that's over it refuses them all" {
  var rows: List<List<Text>> = [["time_s,lba,size,disk"], ["0,0,8,a"], ["9000000,0,8,b"]]
  expect listed_for(rows, "") == [("a", 1), ("b", 1)]
  rows.push(["0,0,8,b"])
  expect outcome_of(rows, "") is :refused(why) and why.starts_with("Line 3 is over 52 days")
}

// Two requests, each with the usual columns and then these. Every other column has a remark of one
// to three fields.
fn with_remarks(titles: [Str], drives: [Str], edit rng: Rng) -> List<List<Text>> {
  var rows: List<List<Text>> = [["time", "lba", "size"]]
  for title in titles { rows[0].push(title) }
  for drive in drives {
    var row: List<Text> = ["0", "16", "8"]
    for title in titles {
      if title == "disk" {
        row.push(drive)
        continue
      }

      for _ in 0..rng.between(1, 3) { row.push(pick(edit rng, ["Web", "sda", "sdb"])) }
    }

    rows.push(row)
  }

  rows
}

test "a remark that runs on never hides a second drive" (seed: u32) {
  var rng = random.new(seed)
  titles = each("disk note", "note disk", "pid note disk", "pid disk note").words().list()
  rows = with_remarks(titles, ["sda", "sdb"], edit rng)
  is_in_doubt = titles == ["pid", "disk", "note"] and rows.any(row => row.size > rows[0].size)
  expect listed_for(rows, each(",", " ")) == if is_in_doubt { [] } else { [("sda", 1), ("sdb", 1)] }
}

test "remarks that run on to one side of a drive don't make it two" (seed: u32) {
  var rng = random.new(seed)
  titles = each("disk note", "note disk", "pid note disk", "disk pid note").words().list()
  expect without_names(outcome_of(with_remarks(titles, ["sda", "sda"], edit rng), each(",", " ")))
    == outcome_of(with_remarks([], ["sda", "sda"], edit rng), ",")
}

test "a name that runs on from the last column is compared whole" {
  var rng = random.new(0)
  (separator, first, second) = each((",", "8,0", "8,16"), (" ", "Disk 1 (C:)", "Disk 2 (C:)"))
  expect listed_for(with_remarks(["disk"], [first, first], edit rng), separator).size == 1
  expect listed_for(with_remarks(["disk"], [first, second], edit rng), separator).size == 2
}

expect outcome_of([["time lba size pid disk note"], ["0 16 8 77 sda Web Content"]], " ")
  == :refused("Line 2 has more fields than the header, so it can't be told which is its drive.")

// Each request's time is its line's number, and so is its address.
fn part_on(name: Str, line_numbers: [Address]) -> Part {
  rows = line_numbers.map(address => Row {
    line_number: address,
    time: address,
    request: Request { time: 0, address, length: 8 },
  })

  Part { name, rows }
}

test "drives are listed by their counts and then their first lines, each from its own time 0" {
  parts: List<Part> = [
    part_on("c", [3, 4]),
    part_on("idle", []),
    part_on("a", [5, 6, 8]),
    part_on("b", [2, 9]),
  ]
  listed = list(Reading { parts, left_out: 7 })
  expect listed.map(drive => drive.name) == ["a", "b", "c"]
  expect listed.map(drive => drive.requests.map(request => request.time))
    == [[0, 1, 3], [0, 7], [0, 1]]
  expect listed.all(drive => drive.caveats.left_out == 7)
}

test "a 1,001st drive is refused by its first line, but one with no requests doesn't count" {
  var parts = List.filled_by(1000, i => part_on("{i}", [Address(i + 2)])) + [part_on("idle", [])]
  expect list(Reading { parts, left_out: 0 }).size == 1000
  parts.push(part_on("top", [1, 5000]))
  expect list(Reading { parts, left_out: 0 }) fails Unreadable {
    message: "Line 1001 is for one drive more than the 1,000 that the page can list.",
  }
}
