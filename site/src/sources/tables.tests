import ../rules/request { Operation, Request }
import ./drives { Caveats, Drive }
import ./pasted
import ./samples { blocks_in, one_read, only_drive, problem_with, requests_in }

test "the same request can be written in many ways" {
  text = each(
    "7 16 8 R 1.5",
    "# a comment\r\n\r\n7,0x10,8,read,1.5\r\n",
    "7\t16\t8\tRA\t1.5\tanything",
    "Host;Type;Size (bytes);Offset [bytes];Timestamp;latency_ns\nweb;Read;4096;8192;7;1500",
    "time_ms lba len op completed_us\n2 16 8 r 2001.5",
  )

  expect pasted.read(text, Assumptions {}) == [Drive { requests: [one_read] }]
}

test "bytes that straddle two blocks touch both" {
  [request] = requests_in("0 1023 2", assumptions: Assumptions { size_unit: :bytes })
    else panic("there's one line")
  expect (request.address, request.length) == (1, 2)
}

test "requests are put in order from time 0, and ties keep their order" {
  requests = requests_in("1800000000000009 1 8\n1800000000000002 3 8\n1800000000000002 2 8")
  expect requests.map(request => (request.time, request.address)) == [(0, 3), (0, 2), (7000, 1)]
}

test "what's assumed or left out is counted" {
  reading = only_drive(
    "0 0 8\n1 8 8 R\n2 0 0 FWS\n3 64 8 trim\n4 0 8 W 9",
    assumptions: Assumptions { latency: 77 },
  )
  expect reading.caveats == Caveats { no_latency: 2, no_operation: 1, left_out: 2 }
  expect reading.requests.map(request => (request.operation, request.latency))
    == [(:write, 77), (:read, 77), (:write, 9000)]
}

expect problem_with(each("", "# nothing", "time,lba,size")) == "There are no reads or writes here."
expect problem_with("0 0 8\n\n1 8") == "Line 3 has no length."
expect problem_with("0 -8 8") == "Line 1 has “-8”, which can't be its address."
expect problem_with("0 0 8\nsoon 0 8") == "Line 2 has “soon”, which can't be its time."

expect problem_with(each("0 0 8 W 5\r1 8 8 W 5\r", "# A trace\r0 0 8\n1 8 8"))
  == "Line 1 has a carriage return with no line feed after it."

expect problem_with("time,lba\n1,2")
  == "Line 1 looks like a header, but has no column named “length”."

expect problem_with("time lba len completed\n5 0 8 4") == "Line 2 completes before it's issued."

test "a line of data that starts with # is a comment, and isn't counted as left out" {
  text = "id,time,lba,size\n#1,0,1000,8\n2,5,1008,8"
  expect blocks_in(text) == [(1008, 8)] and only_drive(text).caveats.left_out == 0
}

test "a carriage return is reported before the header that it cuts short" {
  expect problem_with(each("time,lba\rsize", "# a\rb\ntime,lba"))
    == "Line 1 has a carriage return with no line feed after it."
}

test "no text makes it panic" (text: Text, time: Int, address: Int, length: Int, latency: Int) {
  _ = problem_with(text)
  _ = problem_with("{time} {address} {length} W {latency}\n{text},{text},{text}")
}

type Tick = Int where 0 <= it <= 5
type Separator = comma | tab | semicolon | space

// What a line is meant to be. A request has 0 to 5 blocks, and may lack its last fields.
type Meant = request(time: Tick, length: Tick, tail: Tail) | flush | trim | blank | comment
type Tail = bare | with_operation(Operation) | with_latency(Operation, Tick)

// Each line's address is its number, so that no two requests can be confused.
fn fields_for(meant: Meant, number: Int) -> List<Text> {
  match meant {
    :request(time, length, tail) => {
      first: List<Text> = ["{time}", "{number}", "{length}"]
      match tail {
        :bare => first
        :with_operation(operation) => first + [operation.name]
        :with_latency(operation, latency) => first + [operation.name, "{latency}"]
      }
    }
    :flush => ["3", "0", "0", "FF"]
    :trim => ["3", "{number}", "8", "D"]
    :blank => [" "]
    :comment => [" # 3", "{number}", "8"]
  }
}

fn lines_for(meants: [Meant], separator: Separator) -> List<Text> {
  between = [",", "\t", ";", " "][Int(separator)]
  List.filled_by(meants.size, i => fields_for(meants[i], i).join(between))
}

fn expected_from(meants: [Meant]) -> Drive {
  var requests = List<Request>(), caveats = Caveats {}
  for address, meant in meants {
    if meant is :blank | :comment { continue }
    if meant is :request(time, length, tail) and length > 0 {
      (operation, latency) = match tail {
        :bare => (Operation.write, 77)
        :with_operation(operation) => (operation, 77)
        :with_latency(operation, latency) => (operation, 1000 * latency)
      }

      requests.push(Request {
        time: 1000 * time,
        address,
        length,
        operation,
        latency,
        is_operation_assumed: tail == :bare,
        is_latency_assumed: latency == 77,
      })

      caveats.no_operation += Int(tail == :bare)
      caveats.no_latency += Int(latency == 77)
    } else {
      caveats.left_out += 1
    }
  }

  start = requests.map(request => request.time).min() else 0
  for edit request in requests { request.time -= start }
  Drive { requests: requests.sorted_by(request => request.time), caveats }
}

test "each line is kept as it was meant, or counted as left out" (
  meants: List<Meant>,
  separator: Separator,
) {
  header = each("", "time lba size op latency\n", "# A trace\n\ntime,lba,size,op,latency\n")
  text = header + lines_for(meants, separator).join(each("\n", "\r\n")) + each("", "\n")
  expected = expected_from(meants)
  if expected.requests.is_empty() {
    expect problem_with(text) == "There are no reads or writes here."
  } else {
    expect pasted.read(text, Assumptions { latency: 77 }) == [expected]
  }
}

test "one bad line refuses them all, wherever it is" (meants: List<Meant>, place: u8) {
  bad = each(
    "1 2",
    "1 2 x",
    "1 -2 8",
    "1 2 8 x",
    "1 2 8 W x",
    "1,,8",
    "x 2 8",
    "time lba size",
    "1 2 8 W 5\r2 3 8 W 5",
  )
  var lines = lines_for([Meant.flush] + meants, :space)
  at = 1 + Int(place) % lines.size
  lines.insert(at, bad)
  expect problem_with(lines.join("\n")).starts_with("Line {at + 1} ")
}
