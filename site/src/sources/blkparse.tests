import random
import ../rules/request { Request }
import ./assumptions { Assumptions }
import ./drives { Caveats, Drive }
import ./pasted
import ./samples { pick, problem_with }

fn drives_in(text: Str) -> List<Drive> { pasted.read(text, Assumptions { latency: 77 }) }

const one_write = "8,0 0 1 1.0 7 D W 100 + 8 [app]\n8,0 0 2 1.5 0 C W 100 + 8 [0]\n"

fn just_one_write(left_out: Int = 0) -> List<Drive> {
  request = Request { time: 0, address: 100, length: 8, latency: 500_000_000 }
  [Drive { name: "8,0", requests: [request], caveats: Caveats { left_out } }]
}

test "lines that don't matter change nothing, wherever they are" {
  line = each(
    "",
    " # 8,0 0 1 1.2 7 D W 100 + 8",
    "Input file my disk.blktrace.0 added",
    "8,0 0 1 1.2 7 Q W 100 + 8 [app]",
    "8,0\t0\t1\t1.2\t7\tA\tW 100 + 8 <- (8,1) 52",
    "8,0 0 1 1.2 7 X WS 100 / 104 [app]",
    "8,0 0 1 1.2 7 UT N [c++] 1",
    "8,0 0 1 1.2 7 P N [a + b]",
    "8,0 0 0 1.2 0 m N cfq + dispatched",
    "8,0 0 1 1.2 0 C WS 100 [0]",
    "8,0 0 1 1.2 0 C W 18446744073709551615 + 0 [0]",
    "8,0 0 1 1.2 0 C DS 100 + 8 [0]",
    "8,0 0 1 1.2 0 R DS 100 + 8 [0]",
    "8,0 0 1 1.2 0 R W 900 + 8 [0]",
    "8,16 0 1 1.2 0 C W 100 + 8 [0]",
    "8,16 0 1 1.2 0 R W 100 + 8 [0]",
  )

  var lines = one_write.lines()
  lines.insert(each(0..=2), line)
  expect drives_in(lines.map(it => Text(it)).join(each("\n", "\r\n"))) == just_one_write()
}

test "any D that isn't a read or a write of some blocks is left out" {
  rest = each(
    "FN [kworker]",
    "FWS [jbd2]",
    "FWS 0 + 0 [jbd2]",
    "DS 100 + 8 [fstrim]",
    "D 0 + 99999999999 [fstrim]",
    "R 36 (12 00 00 00 24 00 ..) [scsi_id]",
    "N",
  )

  expect drives_in("{one_write}8,{each(0, 16)} 0 1 1.2 7 D {rest}") == just_one_write(left_out: 1)
}

test "a summary is skipped, but not an event that follows it" {
  summary = "CPU0 ({each("sda", "8,0")}):\n Reads Queued: 1,024, 4KiB\n\nTotal (sda):\nSkips: 0\n"
  expect drives_in(one_write + summary) == just_one_write()
  expect drives_in(one_write.replace("[app]\n", "[app]\n{summary}")) == just_one_write()
  expect problem_with(one_write + summary + "8,0 0 1 soon 7 D W 100 + 8").starts_with("Line 8 ")
}

test "a line that can't be read refuses the paste, by its number" {
  (line, problem) = each(
    ("hello", "can't be read as one of blkparse's events"),
    ("Total (sda):", "can't be read as one of blkparse's events"),
    ("CPU (sda):", "can't be read as one of blkparse's events"),
    ("0 100 8 W 5", "can't be read as one of blkparse's events"),
    ("8,0 0 1 1.2 7 D", "can't be read as one of blkparse's events"),
    ("8,0 0 1 1.2 7 D 100 + 8", "can't be read as one of blkparse's events"),
    ("8,0 0 1.2 7 D W 100 + 8", "can't be read as one of blkparse's events"),
    ("8,0 0 1 -1.2 7 D W 100 + 8", "can't be read as one of blkparse's events"),
    ("8,0 0 1 1.2 7 D W 100 + x [app]", "has “100 + x” where sector + blocks should be"),
    ("8,0 0 1 1.2 7 C W -1 + 8", "has “-1 + 8” where sector + blocks should be"),
    ("8,0 0 1 1.2 7 Q W 100 +", "has “100 +” where sector + blocks should be"),
    ("8,0 0 1 1.2 7 D W 100+8", "has “100+8” where sector + blocks should be"),
    ("8,0 0 1 1.2 7 D W 100 +8", "has “100 +8” where sector + blocks should be"),
    ("8,0 0 1 1.2 7 D RW 100 + 8", "has both R and W among its flags"),
    ("8,0 0 1 1.2 7 D W 281474976710656 + 8", "has an address beyond 128 PiB"),
    ("8,0 0 1 1.2 7 D W 18446744073709551615 + 8", "has an address beyond 128 PiB"),
    ("8,0 0 1 1.2 7 D W 100 + 1073741825", "has a length of over 512 GiB"),
    (
      "8,0 0 1 1.2 7 P N\r8,0 0 1 1.2 7 D W 1 + 8",
      "has a carriage return with no line feed after it",
    ),
  )

  expect problem_with("\n{one_write}{line}\n{one_write}") == "Line 4 {problem}."
}

expect problem_with("8,0 0 1 1.2 7 D W 100 + x").contains("sector + blocks")
expect problem_with("0 0 8\n{one_write}").starts_with("Line 2 ")

const no_issues = "This blkparse output has no issue (D) events, and only those are plotted."

expect problem_with("8,0 0 1 1.2 7 C W 100 + 8") == no_issues

expect problem_with("253,0 0 1 0.000000000 1 Q W 0 + 8 [a]\n253,0 0 2 0.001000000 1 C W 0 + 8 [0]")
  == no_issues

test "it's said to have no issues just when it has none" (seed: u32) {
  var rng = random.new(seed)
  actions = List.filled_by(rng.between(1, 4), _ => pick(edit rng, ["Q", "C", "R", "D"]))
  lines = actions.map(action => {
    "8,{rng.below(2)} 0 1 0 7 {action} {pick(edit rng, ["W 0 + 8", "R 0 + 8", "FWS [app]"])}"
  })

  expect (problem_with(lines.join("\n")) == no_issues) == not actions.has("D")
}

test "a tie goes to the drive whose request is higher, and not its other events" {
  text = "8,0 0 1 0 7 D W 1 + 8\n8,0 0 1 0 7 R W 1 + 8\n8,16 0 1 9 7 D W 1 + 8\n{one_write}"
  expect drives_in(text).map(drive => drive.name) == ["8,16", "8,0"]
}

test "only drives that have requests count toward the 1,000" {
  idle = List.filled_by(1001, i => "253,{i} 0 1 0 7 C W 1 + 8\n").join("")
  busy = List.filled_by(1000, i => "8,{i} 0 1 0 7 D W 1 + 8\n").join("")
  expect drives_in(idle + busy).size == 1000
  expect problem_with(idle + busy + "9,0 0 1 0 7 D R 1 + 8")
    .starts_with("Line 2002 is for one drive")
}

test "each drive is read as if alone, and every D is a request or is left out" (seed: u32) {
  var rng = random.new(seed)
  lines = List.filled_by(
    rng.below(40),
    _ => [
      pick(edit rng, ["8,0", "8,16", "259,0"]),
      "0 1 0.00{rng.below(9)} 7",
      pick(edit rng, ["D", "D", "C", "C", "R", "Q"]),
      pick(edit rng, ["W", "WS", "FWFS", "RA", "DS"]),
      pick(edit rng, ["100 + 8", "100 + 8", "100 + 8", "100 + 16", "0 + 0", "[app]"]),
    ].join(" "),
  ) + one_write.lines().map(line => line.replace("8,0", "7,0"))

  listed = drives_in(lines.join("\n"))
  left_out = lines.count(line => line.contains(" D ")) - listed.sum(drive => drive.requests.size)
  for drive in listed {
    [alone] = drives_in(lines.filter(line => line.starts_with("{drive.name} ")).join("\n"))
      else panic("those lines are one drive's")
    expect drive == Drive { ..alone, caveats: Caveats { ..alone.caveats, left_out } }
  }
}

test "no text makes it panic" (text: Text, time: Int, sector: Int, blocks: Int) {
  _ = problem_with(one_write + text)
  _ = problem_with("{one_write}8,0 0 1 {time} 7 {each("D", "C")} W {sector} + {blocks} {text}")
  _ = problem_with("{one_write}8,0 0 1 1 7 D W {text}")
}
