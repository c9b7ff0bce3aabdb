// Making each drive's lines into a trace of its own.
import ../rules/request { Request, Time, are_in_order }
import ./unreadable { Unreadable }

const most_drives = 1000

// A request whose time is still as it was written, which may be far beyond a `Time`.
pub data Row { line_number: Int, time: Int, request: Request }

// One drive's part of a paste, in the order of its lines, and its completions that had no issue.
pub data Part { name: Text, rows: List<Row>, no_issue: Int = 0 }

// A paste that has been read, with a count of the lines that weren't for a read or a write of any
// blocks.
pub data Reading { parts: List<Part>, left_out: Int }

// How many of a drive's requests and completions lacked something. `left_out` is the whole paste's.
pub data Caveats {
  no_latency: Int = 0,
  no_operation: Int = 0,
  no_issue: Int = 0,
  left_out: Int = 0,
}

pub data Drive { name: Text = "", requests: List<Request>, caveats: Caveats = Caveats {} }

// The drives that have requests, most first, and then by their first lines.
pub fn list(take reading: Reading) -> List<Drive> fails Unreadable {
  Reading { parts, left_out } = take reading
  var used = parts
  used.retain(part => part.rows.size > 0)
  if used.is_empty() {
    fail Unreadable { message: "There are no reads or writes here." }
  }

  used.sort_by_int(part => part.rows[0].line_number)
  if used.get(most_drives) is some(part) {
    fail Unreadable.at(
      part.rows[0].line_number,
      "is for one drive more than the {most_drives.with_commas()} that the page can list",
    )
  }

  used.sort_by_int(part => -part.rows.size)
  var drives = List<Drive>()
  for part in take used { drives.push(part.into_drive(left_out)) }
  drives
}

fn Part.into_drive(take self, left_out: Int) -> Drive {
  Part { name, rows, no_issue } = take self
  requests = from_time_zero(rows)
  caveats = Caveats {
    no_latency: requests.count(request => request.is_latency_assumed),
    no_operation: requests.count(request => request.is_operation_assumed),
    no_issue,
    left_out,
  }

  Drive { name, requests, caveats }
}

fn from_time_zero(take rows: List<Row>) -> List<Request> {
  require rows.size > 0
  claim if succeeds {
    result.size == old rows.size > 0 and result[0].time == 0 and are_in_order(result)
  }

  claim if succeeds {
    every request in result {
      any row in old rows { request == Request { ..row.request, time: request.time } }
    }
  }

  rows.sort_by_int(row => row.time)
  start = rows[0].time
  rows.map(row => {
    time = Time.of(row.time - start) else fail Unreadable {
      message: "Line {row.line_number} is over 52 days after the first request. Is the unit of time right?",
    }

    Request { ..row.request, time }
  })
}
