import random
import ./drives { Caveats }
import ./samples { problem_with }

fn only_drive(text: Str, assumptions: Assumptions) -> Drive {
  [drive] = read(text, assumptions) else panic("these traces are of one drive")
  drive
}

fn requests_in(text: Str, assumptions: Assumptions = Assumptions {}) -> List<Request> {
  only_drive(text, assumptions).requests
}

const one_read = Request { time: 0, address: 16, length: 8, operation: :read, latency: 1500 }

test "the same request can be written in many ways" {
  text = each(
    "7 16 8 R 1.5",
    "# a comment\r\n\r\n7,0x10,8,read,1.5\r\n",
    "7\t16\t8\tRA\t1.5\tanything",
    "Host;Type;Size (bytes);Offset [bytes];Timestamp;latency_ns\nweb;Read;4096;8192;7;1500",
    "time_ms lba len op completed_us\n2 16 8 r 2001.5",
  )

  expect read(text, Assumptions {}) == [Drive { requests: [one_read] }]
}

test "the chosen units apply unless the header has its own" {
  chosen = Assumptions { time_unit: :nanoseconds, size_unit: :pages }
  expect requests_in("7 2 1 R 1500", assumptions: chosen) == [one_read]
  expect requests_in("time sector sectors op lat_us\n7 16 8 R 1.5", assumptions: chosen)
    == [one_read]
}

test "bytes that straddle two blocks touch both" {
  [request] = requests_in("0 1023 2", assumptions: Assumptions { size_unit: :bytes })
    else panic("there's one line")
  expect (request.address, request.length) == (1, 2)
}

test "requests are put in order from time 0, and ties keep their order" {
  requests = requests_in("1800000000000009 1 8\n1800000000000002 3 8\n1800000000000002 2 8")
  expect requests.map(request => (request.time, request.address)) == [(0, 3), (0, 2), (7000, 1)]
}

test "what's assumed or left out is counted" {
  reading =
    only_drive("0 0 8\n1 8 8 R\n2 0 0 FWS\n3 64 8 trim\n4 0 8 W 9", Assumptions { latency: 77 })
  expect reading.caveats == Caveats { no_latency: 2, no_operation: 1, left_out: 2 }
  expect reading.requests.map(request => (request.operation, request.latency))
    == [(:write, 77), (:read, 77), (:write, 9000)]
}

expect problem_with(each("", "# nothing", "time,lba,size")) == "There are no reads or writes here."
expect problem_with("0 0 8\n\n1 8") == "Line 3 has no length."
expect problem_with("0 -8 8") == "Line 1 has “-8”, which can't be its address."
expect problem_with("0 0 8\nsoon 0 8") == "Line 2 has “soon”, which can't be its time."
expect problem_with("0 0 8 x") == "Line 1 has “x” where R or W should be."

expect problem_with("0 0 524288 reset") == "Line 1 has “reset” where R or W should be."
expect problem_with("0 0 8 wait") == "Line 1 has “wait” where R or W should be."

expect problem_with(each("0 0 8 W 5\r1 8 8 W 5\r", "# A trace\r0 0 8\n1 8 8"))
  == "Line 1 has a carriage return with no line feed after it."

expect problem_with("time,lba\n1,2")
  == "Line 1 looks like a header, but has no column named “length”."

expect problem_with("time lba len completed\n5 0 8 4") == "Line 2 completes before it's issued."
expect problem_with("0 9223372036854775807 8") == "Line 1 has an address beyond 128 PiB."
expect problem_with("0 0 9223372036854775807") == "Line 1 has a length of over 512 GiB."
expect problem_with("0 0 8\n9000000000000 0 8").starts_with("Line 2 is over 52 days after")

test "a unit in brackets belongs to the title before it, even where spaces separate them" {
  expect requests_in("Time (ms) LBA Size Latency [ns]\n7 16 8 1500")
    == [Request { ..one_read, operation: :write, is_operation_assumed: true }]
}

test "a separator in quotes doesn't move the columns after it" {
  expect requests_in("op,latency,time,tags,pid,lba,size\nR,1.5,7,\"web,db\",77,16,8") == [one_read]
}

test "a quoted field may have a separator that its table doesn't use" {
  text = each(
    "time,lba,size,op,note\n0,1000,8,W,\"retry; slow\"",
    "time,lba,size,op,note\n0,1000,8,W,\"retry\tslow\"",
    "time;lba;size;op;note\n0;1000;8;W;\"retry\tslow\"",
    "time,lba,size,op,\"note; free\"\n0,1000,8,W,ok",
  )

  expect requests_in(text)
    == [Request { time: 0, address: 1000, length: 8, latency: 200_000, is_latency_assumed: true }]
}

test "a quote that's never closed hides no separator, and refuses nothing" {
  text = each(
    "time note lba size\n0 \"a 16 8\n0 \"b c\" 16 8",
    "note\ttime\tlba\tsize\nan \"a\t0\t16\t8\nb\t0\t16\t8",
    "time,lba,size,note\n0,16,8,\"cut of\n0,16,8,\"whole\"",
  )

  expect requests_in(text).map(request => (request.address, request.length)) == [(16, 8), (16, 8)]
}

expect problem_with("time,lba,size,note,op\n0,16,8,\"first\n# second\",R")
  == "Line 3 ends a quoted field that began on line 2."

test "a drive's name may have a separator in quotes" {
  text = "time,lba,size,op,disk\n0,1000,8,W,\"a;1\"\n10,1000,8,W,\"a;2\""
  expect read(text, Assumptions {}).map(drive => (drive.name, drive.requests.size))
    == [("a;1", 1), ("a;2", 1)]
}

test "a line is refused if it can't be told which title each field is under" {
  expect problem_with("time program pid lba size\n0 Web Content 77 16 8")
    == "Line 2 has 6 fields, but the header has 5."
  expect problem_with("Issue Time LBA Size Latency\n0 16 8 250")
    == "Line 2 has 4 fields, but the header has 5."
  expect problem_with("time,lba,size\n0,1,024,8") == "Line 2 has 4 fields, but the header has 3."
}

test "a line may stop early or run on, where that can't have moved a column" {
  text = each(
    "time lba size op latency\n0 16 8",
    "host,time,lba,size,latency\nweb,0,16,8",
    "time,lba,size\n0,16,8,",
    "time lba size [program]\n0 16 8 [Web Content]",
  )

  expect requests_in(text).map(request => (request.address, request.length)) == [(16, 8)]
}

test "a line that stops early is refused if a tab, a comma or a semicolon follows its header's #" {
  (marks, separator) = (each("#", "##", "# "), each("\t", ",", ";"))
  table = "{marks}|time|lba|size|latency\n".replace("|", separator)
  expect problem_with(table + "0|1000|8|50".replace("|", separator))
    == "Line 2 has 4 fields, but the header has 5."
  expect requests_in(table + "1|0|1000|8|50".replace("|", separator))
      .map(request => (request.address, request.length))
    == [(1000, 8)]
}

// Read as it stands, this write to disk D would be a discard.
expect problem_with("#,time,lba,size,op,disk\n0,1000,8,W,D")
  == "Line 2 has 5 fields, but the header has 6."

test "a line that stops early is refused under an untitled column, or a comment's label" {
  header = each(
    "time_us\t\tlba\tblocks\tlatency_us",
    "\ttime\tlba\tsize\tlatency",
    "#fields\tts\tlba\tsize\tlatency",
  )

  expect problem_with("{header}\n0\t1000\t8\t50") == "Line 2 has 4 fields, but the header has 5."
}

expect problem_with(",time,lba,size,latency\n1,0,16,8")
  == "Line 2 has 4 fields, but the header has 5."

// Read as they stand, these two drives would be one.
expect problem_with("time\tlba\tsize\t\tdisk\n0\t1000\t8\tsda\n10\t1000\t8\tsdb")
  == "Line 2 has 4 fields, but the header has 5."

test "a line that has each title's field, or lacks only the last ones, is still read" {
  text = each(
    ",time,lba,size,latency\n1,0,1000,8,50",
    "time,lba,size,\n0,1000,8",
    "time,lba,size,op,note\n0,1000,8,W",
    "# time,lba,size,op,latency\n0,1000,8",
    "#id,time,lba,size\n1,0,1000,8",
    "#disk,time,lba,size,op\nsda,0,1000,8",
  )

  expect requests_in(text).map(request => (request.address, request.length)) == [(1000, 8)]
}

test "a line may still stop early under any other header" {
  text = each("id,time,lba,size,latency\n1,0,16,8", "#time,lba,size,latency\n0,16,8")
  expect requests_in(text).map(request => (request.address, request.length)) == [(16, 8)]
}

test "no text makes it panic" (text: Text, time: Int, address: Int, length: Int, latency: Int) {
  _ = problem_with(text)
  _ = problem_with("{time} {address} {length} W {latency}\n{text},{text},{text}")
}

type Tick = Int where 0 <= it <= 5
type Separator = comma | tab | semicolon | space

// What a line is meant to be. A request has 0 to 5 blocks, and may lack its last fields.
type Meant = request(time: Tick, length: Tick, tail: Tail) | flush | trim | blank | comment
type Tail = bare | with_operation(Operation) | with_latency(Operation, Tick)

// Each line's address is its number, so that no two requests can be confused.
fn fields_for(meant: Meant, number: Int) -> List<Text> {
  match meant {
    :request(time, length, tail) => {
      first: List<Text> = ["{time}", "{number}", "{length}"]
      match tail {
        :bare => first
        :with_operation(operation) => first + [operation.name]
        :with_latency(operation, latency) => first + [operation.name, "{latency}"]
      }
    }
    :flush => ["3", "0", "0", "FF"]
    :trim => ["3", "{number}", "8", "D"]
    :blank => [" "]
    :comment => [" # 3", "{number}", "8"]
  }
}

fn lines_for(meants: [Meant], separator: Separator) -> List<Text> {
  between = [",", "\t", ";", " "][Int(separator)]
  List.filled_by(meants.size, i => fields_for(meants[i], i).join(between))
}

fn expected_from(meants: [Meant]) -> Drive {
  var requests = List<Request>(), caveats = Caveats {}
  for address, meant in meants {
    if meant is :blank | :comment { continue }
    if meant is :request(time, length, tail) and length > 0 {
      (operation, latency) = match tail {
        :bare => (Operation.write, 77)
        :with_operation(operation) => (operation, 77)
        :with_latency(operation, latency) => (operation, 1000 * latency)
      }

      requests.push(Request {
        time: 1000 * time,
        address,
        length,
        operation,
        latency,
        is_operation_assumed: tail == :bare,
        is_latency_assumed: latency == 77,
      })

      caveats.no_operation += Int(tail == :bare)
      caveats.no_latency += Int(latency == 77)
    } else {
      caveats.left_out += 1
    }
  }

  start = requests.map(request => request.time).min() else 0
  for edit request in requests { request.time -= start }
  Drive { requests: requests.sorted_by(request => request.time), caveats }
}

test "each line is kept as it was meant, or counted as left out" (
  meants: List<Meant>,
  separator: Separator,
) {
  header = each("", "time lba size op latency\n", "# A trace\n\ntime,lba,size,op,latency\n")
  text = header + lines_for(meants, separator).join(each("\n", "\r\n")) + each("", "\n")
  expected = expected_from(meants)
  if expected.requests.is_empty() {
    expect problem_with(text) == "There are no reads or writes here."
  } else {
    expect read(text, Assumptions { latency: 77 }) == [expected]
  }
}

test "one bad line refuses them all, wherever it is" (meants: List<Meant>, place: u8) {
  bad = each(
    "1 2",
    "1 2 x",
    "1 -2 8",
    "1 2 8 x",
    "1 2 8 W x",
    "1,,8",
    "x 2 8",
    "time lba size",
    "1 2 8 W 5\r2 3 8 W 5",
  )
  var lines = lines_for([Meant.flush] + meants, :space)
  at = 1 + Int(place) % lines.size
  lines.insert(at, bad)
  expect problem_with(lines.join("\n")).starts_with("Line {at + 1} ")
}

fn operation_named(word: Str) -> Operation? {
  requests = requests_in("0 16 8 {word}") catch _ { return none }
  requests[0].operation
}

test "the usual ways to write a read or a write are understood" {
  expect operation_named(each("R", "rd", "Read", "READ(10)", "read_16", "R16", "RA", "RSM"))
    == :read
  expect operation_named(each("w", "Wr", "WRITE", "write_zeroes", "WS", "WFSM", "FWFS")) == :write
}

test "no other word is a read or a write, whatever it starts with" (seed: u32) {
  var rng = random.new(seed), word: Text = each("r", "w", "fw", "re", "wa")

  // No flag of blktrace's is one of these letters, and nor is the next one of "read" or "write".
  word.push("cghijklnopqtvwxyz"[rng.below(17)])
  for _ in 0..rng.below(5) { word.push(u8('a' + rng.below(26))) }
  expect operation_named(word) is none
}

test "reading a drive's capacity or its log isn't a read of blocks" {
  drive = only_drive(
    "time,lba,size,op\n0,0,1,READ CAPACITY(16)\n5,0,1,read_log_ext\n"
      + "10,8,8,READ(10)\n20,16,8,READ FPDMA QUEUED",
    Assumptions {},
  )

  expect drive.requests.map(request => (request.address, request.length)) == [(8, 8), (16, 8)]
  expect drive.caveats.left_out == 2
}

test "those two are left out however they're written, and any other read or write is kept" {
  (verb, noun) =
    (each("read", "READ", "Write"), each("capacity", "Log", "LOG", "logical", "long", "buffer"))
  kind = verb + each(" ", "  ", "_", "-", " (", "") + noun + each("", "(16)", " DMA EXT", "_log")
  drive = only_drive("0,0,8,W\n1,8,8,{kind}", Assumptions {})
  is_left_out = verb != "Write" and noun is "capacity" | "Log" | "LOG"
  expect (drive.requests.size, drive.caveats.left_out) == if is_left_out { (1, 1) } else { (2, 0) }
}
