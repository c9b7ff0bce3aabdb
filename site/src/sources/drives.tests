// Requests for different drives are never read together, and those for one are read as if it had
// no name.
import random { Rng }
import ../rules/request { Address }
import ./pasted { Assumptions }

type Outcome = accepted(List<Drive>) | refused(Text)

fn outcome_of(rows: [List<Text>], separator: Str) -> Outcome {
  text = rows.map(row => row.join(separator)).join("\n")
  :accepted(pasted.read(text, Assumptions {}) catch problem { return :refused(problem.message) })
}

fn pick(edit rng: Rng, choices: [Str]) -> Text { choices[rng.below(choices.size)] }

fn draw_drive_title(edit rng: Rng) -> Text {
  title = pick(edit rng, ["device", "dev", "Disk", "drive", "Volume", "LUN", "nsid"])
    + pick(edit rng, ["", "id", "Name", "_number", " ID", "-name", " (number)", "[id]"])
  if rng.below(4) == 0 { title.upper_ascii() } else { title }
}

// Row 0 is the header. Only the rows in `kept` count, and only the columns in `drives`.
fn first_clash(rows: [List<Text>], kept: [Int], drives: [Int]) -> Text? {
  for later in kept {
    for column in drives {
      for earlier in kept.filter(row => row < later) {
        (first, second) = (rows[earlier][column], rows[later][column])
        if first != "" and second != "" and first != second {
          return "Line {later + 1} is for drive “{second}”, but an earlier one is for “{first}”. "
            + "The page takes one drive at a time."
        }
      }
    }
  }

  none
}

test "a table is refused at the first request for a second drive, and only then" (seed: u32) {
  var rng = random.new(seed)
  var rows: List<List<Text>> = [["time", "lba", "size", "op"]], kept = List<Int>()
  for row in 1..=rng.between(1, 6) {
    (size, operation) = (pick(edit rng, ["8", "8", "8", "0"]), pick(edit rng, ["W", "R", "", "F"]))
    rows.push(["{rng.below(9)}", "{row}", size, operation])
    if size != "0" and operation != "F" { kept.push(row) }
  }

  separator = each(",", ";", "\t")
  plain = outcome_of(rows, separator)
  var drives = List<Int>(), at = 0
  for _ in 0..rng.between(1, 3) {
    at = rng.between(at, rows[0].size)
    is_drive = rng.below(4) > 0
    if is_drive { drives.push(at) }
    other_title =
      pick(edit rng, ["process", "id", "disk_ms", "Device (bytes)", "devices", "my disk"])
    rows[0].insert(at, if is_drive { draw_drive_title(edit rng) } else { other_title })
    for edit row in rows[1..] {
      row.insert(at, pick(edit rng, ["sda", "sda", "sda", "", "", "sdb", "SDA", "0", "00"]))
    }

    at += 1
  }

  rows[0][0] = each("", "# ") + rows[0][0]
  expect outcome_of(rows, separator)
    == (first_clash(rows, kept, drives).map(message => Outcome.refused(message)) else plain)
}

// Two requests, each with the usual columns and then these. Every other column has a remark of one
// to three fields.
fn with_remarks(titles: [Str], drives: [Str], edit rng: Rng) -> List<List<Text>> {
  var rows: List<List<Text>> = [["time", "lba", "size"]]
  for title in titles { rows[0].push(title) }
  for drive in drives {
    var row: List<Text> = ["0", "16", "8"]
    for title in titles {
      if title == "disk" {
        row.push(drive)
        continue
      }

      for _ in 0..rng.between(1, 3) { row.push(pick(edit rng, ["Web", "sda", "sdb"])) }
    }

    rows.push(row)
  }

  rows
}

test "a remark that runs on never hides a second drive" (seed: u32) {
  var rng = random.new(seed)
  titles = each("disk note", "note disk", "pid note disk", "pid disk note").words().list()
  expect outcome_of(with_remarks(titles, ["sda", "sdb"], edit rng), each(",", " ")) is :refused(_)
}

test "remarks that run on to one side of a drive don't make it two" (seed: u32) {
  var rng = random.new(seed)
  titles = each("disk note", "note disk", "pid note disk", "disk pid note").words().list()
  expect outcome_of(with_remarks(titles, ["sda", "sda"], edit rng), each(",", " "))
    == outcome_of(with_remarks([], ["sda", "sda"], edit rng), ",")
}

test "a name that runs on from the last column is compared whole" {
  var rng = random.new(0)
  (separator, first, second) = each((",", "8,0", "8,16"), (" ", "Disk 1 (C:)", "Disk 2 (C:)"))
  expect outcome_of(with_remarks(["disk"], [first, first], edit rng), separator) is :accepted(_)
  expect outcome_of(with_remarks(["disk"], [first, second], edit rng), separator) is :refused(_)
}

expect outcome_of([["time lba size pid disk note"], ["0 16 8 77 sda Web Content"]], " ")
  == :refused("Line 2 has more fields than the header, so it can't be told which is its drive.")

// Each request's time is its line's number, and so is its address.
fn part_on(name: Str, line_numbers: [Address]) -> Part {
  rows = line_numbers.map(address => Row {
    line_number: address,
    time: address,
    request: Request { time: 0, address, length: 8 },
  })

  Part { name, rows }
}

test "drives are listed by their counts and then their first lines, each from its own time 0" {
  parts: List<Part> = [
    part_on("c", [3, 4]),
    part_on("idle", []),
    part_on("a", [5, 6, 8]),
    part_on("b", [2, 9]),
  ]
  listed = list(Reading { parts, left_out: 7 })
  expect listed.map(drive => drive.name) == ["a", "b", "c"]
  expect listed.map(drive => drive.requests.map(request => request.time))
    == [[0, 1, 3], [0, 7], [0, 1]]
  expect listed.all(drive => drive.caveats.left_out == 7)
}

test "a 1,001st drive is refused by its first line, but one with no requests doesn't count" {
  var parts = List.filled_by(1000, i => part_on("{i}", [Address(i + 2)])) + [part_on("idle", [])]
  expect list(Reading { parts, left_out: 0 }).size == 1000
  parts.push(part_on("top", [1, 5000]))
  expect list(Reading { parts, left_out: 0 }) fails Unreadable {
    message: "Line 1001 is for one drive more than the 1,000 that the page can list.",
  }
}
