// Making each drive's lines into a trace of its own.
import ../rules/request { Request, Time, are_in_order }
import ./unreadable { Unreadable }

const most_drives = 1000

// A request whose time is still as it was written, which may be far beyond a `Time`.
pub data Row { line_number: Int, time: Int, request: Request }

// One drive's part of a paste, in the order of its lines, and its completions that had no issue.
pub data Part { name: Text, rows: List<Row>, no_issue: Int = 0 }

// A paste that has been read. `left_out` counts the table's lines, or blkparse's issues, that made
// no request: flushes, trims and others that move no blocks, and reads and writes that were
// requeued.
pub data Reading { parts: List<Part>, left_out: Int }

// How many of a drive's requests and completions lacked something. `left_out` is the whole paste's.
pub data Caveats {
  no_latency: Int = 0,
  no_operation: Int = 0,
  no_issue: Int = 0,
  left_out: Int = 0,
}

pub data Drive { name: Text = "", requests: List<Request>, caveats: Caveats = Caveats {} }

// The drive has just the part's requests, at their own times after the part's first.
pub spec fn Drive.is_made_from(self, part: Part, left_out: Int) -> Bool {
  @name == part.name
    and are_rows_from_time_zero(@requests, part.rows)
    and @caveats.no_latency == part.rows.count(row => row.request.is_latency_assumed)
    and @caveats.no_operation == part.rows.count(row => row.request.is_operation_assumed)
    and @caveats.no_issue == part.no_issue
    and @caveats.left_out == left_out
}

spec fn are_rows_from_time_zero(requests: [Request], rows: [Row]) -> Bool {
  any in_order: List<Row> {
    is_permutation(in_order, rows)
      and requests.size == in_order.size
      and every i, request in requests {
        request == Request { ..in_order[i].request, time: request.time }
          and request.time == in_order[i].time - in_order[0].time
      }
  }
}

// Each drive is one part's, and each part that has rows is a drive.
pub spec fn are_made_from(drives: [Drive], reading: Reading) -> Bool {
  any parts: List<Part> {
    is_permutation(parts, reading.parts.filter(part => part.rows.size > 0))
      and parts.size == drives.size
      and every i, drive in drives { drive.is_made_from(parts[i], reading.left_out) }
  }
}

// The drives that have requests, most first, and then by their first lines.
pub fn list(take reading: Reading) -> List<Drive> fails Unreadable {
  claim if succeeds {
    0 < result.size <= 1000 and are_made_from(result, old reading)
  }

  claim if succeeds {
    every drive in result {
      drive.requests.size > 0 and drive.requests[0].time == 0 and are_in_order(drive.requests)
    }
  }

  claim if succeeds {
    every i in 1..result.size { result[i - 1].requests.size >= result[i].requests.size }
  }

  Reading { parts, left_out } = take reading
  var used = parts
  used.retain(part => part.rows.size > 0)
  if used.is_empty() {
    fail Unreadable { message: "There are no reads or writes here." }
  }

  used.sort_by_int(part => part.rows[0].line_number)
  if used.get(most_drives) is some(part) {
    fail Unreadable.at(
      part.rows[0].line_number,
      "is for one drive more than the {most_drives.with_commas()} that the page can list",
    )
  }

  used.sort_by_int(part => -part.rows.size)
  var drives = List<Drive>()
  spec listed = used
  for at, part in take used {
    invariant drives.size == at
    invariant every i, drive in drives {
      drive.is_made_from(listed[i], left_out)
        and drive.requests.size == listed[i].rows.size
        and drive.requests[0].time == 0
        and are_in_order(drive.requests)
    }

    drives.push(part.into_drive(left_out))
  }

  drives
}

fn Part.into_drive(take self, left_out: Int) -> Drive {
  require @rows.size > 0
  claim if succeeds {
    result.is_made_from(old self, left_out) and are_in_order(result.requests)
  }

  Part { name, rows, no_issue } = take self
  caveats = Caveats {
    no_latency: rows.count(row => row.request.is_latency_assumed),
    no_operation: rows.count(row => row.request.is_operation_assumed),
    no_issue,
    left_out,
  }

  Drive { name, requests: from_time_zero(rows), caveats }
}

fn from_time_zero(take rows: List<Row>) -> List<Request> {
  require rows.size > 0
  claim if succeeds {
    are_rows_from_time_zero(result, old rows) and are_in_order(result)
  }

  rows.sort_by_int(row => row.time)
  start = rows[0].time
  rows.map(row => {
    time = Time.of(row.time - start) else fail Unreadable {
      message: "Line {row.line_number} is over 52 days after the first request. Is the unit of time right?",
    }

    Request { ..row.request, time }
  })
}
