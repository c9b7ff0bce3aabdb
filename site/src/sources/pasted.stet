// Reading a trace from text, which is blkparse's output or else a table with a request on each
// line.
import ../rules/request { are_in_order }
import ./assumptions { Assumptions }
import ./blkparse
import ./drives { Drive, Reading }
import ./tables
import ./unreadable { Unreadable }

// Each drive's requests come back in order of time, with its first at 0. One bad line refuses the
// whole text, since figures from part of a trace would look just like figures from all of it.
pub fn read(text: Str, assumptions: Assumptions) -> List<Drive> fails Unreadable {
  claim if succeeds { result.size > 0 }
  claim if succeeds {
    every drive in result {
      drive.requests.size > 0 and drive.requests[0].time == 0 and are_in_order(drive.requests)
    }
  }

  claim if succeeds {
    any reading: Reading {
      drives.are_made_from(result, reading)
        and if blkparse.is_output(text) {
          blkparse.accounts_for(reading, text)
        } else {
          tables.accounts_for(reading, text, assumptions)
        }
    }
  }

  if blkparse.is_output(text) {
    drives.list(blkparse.read(text, assumptions.latency))
  } else {
    drives.list(tables.read(text, assumptions))
  }
}
