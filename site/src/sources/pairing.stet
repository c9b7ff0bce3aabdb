// Making requests of one drive's events, by pairing each issue with what became of it.
import ../rules/request { Address, Length, Operation, Request, Time }
import ./drives { Row }
import ./limits
import ./unreadable { Unreadable }

pub type Action = issue | completion | requeue

// What an event has to share with an issue, to be for the same request.
pub data Transfer { address: Address, length: Length, operation: Operation }

pub data Event { line_number: Int, time: Int, action: Action, transfer: Transfer }

// The rows are in the order of their lines. `no_issue` counts the completions that closed nothing.
pub data Paired { rows: List<Row>, withdrawn: Int, no_issue: Int }

// The issues that are still open, with the latest last.
type Open = Map<Transfer, List<Event>>

spec fn transfer_of(row: Row) -> Transfer {
  Transfer {
    address: row.request.address,
    length: row.request.length,
    operation: row.request.operation,
  }
}

// The row is this issue's, whatever its latency.
spec fn Event.issues(self, row: Row) -> Bool {
  @action == :issue
    and (@line_number, @time, @transfer) == (row.line_number, row.time, transfer_of(row))
    and not row.request.is_operation_assumed
}

spec fn is_measured_until(row: Row, transfer: Transfer, time: Int) -> Bool {
  not row.request.is_latency_assumed
    and transfer_of(row) == transfer
    and row.time + row.request.latency == time
}

// Each row is an issue's, and no issue has two. No more measured latencies end at any time than
// there are completions of the same transfer then, so each has a completion, and none is shared.
pub spec fn are_paired_from(rows: [Row], events: [Event]) -> Bool {
  (every row in rows {
    any event in events { event.issues(row) }
  })
    and (every number: Int {
      rows.count(row => row.line_number == number)
        <= events.count(event => event.action == :issue and event.line_number == number)
    })
    and every transfer: Transfer {
      every time: Int {
        rows.count(row => is_measured_until(row, transfer, time))
          <= events.count(event => event.completes(transfer, time))
      }
    }
}

spec fn Event.completes(self, transfer: Transfer, time: Int) -> Bool {
  @action == :completion and @transfer == transfer and @time == time
}

// The events come in the order of their lines, which decides between those at one time.
pub fn pair(take events: List<Event>, usual_latency: Time) -> Paired fails Unreadable {
  claim if succeeds { are_paired_from(result.rows, old events) }

  // Each issue is a row or is withdrawn, and each completion gives a latency or is counted.
  claim if succeeds {
    result.rows.size + result.withdrawn == (old events).count(event => event.action == :issue)
      and result.rows.count(row => not row.request.is_latency_assumed) + result.no_issue
        == (old events).count(event => event.action == :completion)
      and 0 <= result.withdrawn <= (old events).count(event => event.action == :requeue)
  }

  events.sort_by_int(event => event.time)
  var open = Open(), rows = List<Row>(), withdrawn = 0, no_issue = 0
  for at, event in events {
    invariant rows.size + withdrawn + open.values().sum(issues => issues.size)
      == events[..at].count(it => it.action == :issue)
    invariant rows.count(row => not row.request.is_latency_assumed) + no_issue
      == events[..at].count(it => it.action == :completion)
    invariant 0 <= withdrawn <= events[..at].count(it => it.action == :requeue)
    invariant every transfer, issues in open {
      every issue in issues {
        issue.action == :issue and issue.transfer == transfer and events.has(issue)
      }
    }

    invariant every row in rows {
      any issue in events { issue.issues(row) }
    }

    invariant every number: Int {
      rows.count(row => row.line_number == number)
          + open.values().sum(issues => issues.count(it => it.line_number == number))
        <= events[..at].count(it => it.action == :issue and it.line_number == number)
    }

    invariant every transfer: Transfer {
      every time: Int {
        rows.count(row => is_measured_until(row, transfer, time))
          <= events[..at].count(it => it.completes(transfer, time))
      }
    }

    match event.action {
      :issue => open.get_or_insert(event.transfer, []).push(event)
      :requeue => if close_latest(edit open, event.transfer) is not none { withdrawn += 1 }
      :completion => if close_latest(edit open, event.transfer) is some(issue) {
        latency = limits.latency(event.time - issue.time, event.line_number)
        rows.push(issue.row(latency, is_latency_assumed: false))
      } else {
        no_issue += 1
      }
    }
  }

  rows.append(never_closed(open, usual_latency))
  prove every row in rows {
    any issue in events { issue.issues(row) }
  }

  prove every number: Int {
    rows.count(row => row.line_number == number)
      <= events.count(it => it.action == :issue and it.line_number == number)
  }

  prove every transfer: Transfer {
    every time: Int {
      rows.count(row => is_measured_until(row, transfer, time))
        <= events.count(it => it.completes(transfer, time))
    }
  }

  prove are_paired_from(rows, events)
  spec unsorted = rows
  rows.sort_by_int(row => row.line_number)
  proof order_is_ignored(unsorted, events, rows, old events)
  Paired { rows, withdrawn, no_issue }
}

proof fn order_is_ignored(rows: [Row], events: [Event], new_rows: [Row], new_events: [Event]) {
  require are_paired_from(rows, events)
  require is_permutation(new_rows, rows) and is_permutation(events, new_events)
  claim are_paired_from(new_rows, new_events)
}

fn never_closed(open: Open, usual_latency: Time) -> List<Row> {
  claim result.size == open.values().sum(issues => issues.size)
  claim every row in result {
    row.request.is_latency_assumed and any _, issues in open {
      any issue in issues { row == issue.row(usual_latency, is_latency_assumed: true) }
    }
  }

  claim every number: Int {
    result.count(row => row.line_number == number)
      == open.values().sum(issues => issues.count(it => it.line_number == number))
  }

  open.values()
    .flat_map(issues => issues.map(issue => issue.row(usual_latency, is_latency_assumed: true)))
}

fn close_latest(edit open: Open, transfer: Transfer) -> Event? {
  edit issues = try open.get(transfer)
  latest = issues.pop()
  if issues.is_empty() { open.swap_remove(transfer) }
  latest
}

fn Event.row(self, latency: Time, is_latency_assumed: Bool) -> Row {
  Transfer { address, length, operation } = @transfer
  request = Request { time: 0, address, length, operation, latency, is_latency_assumed }
  Row { line_number: @line_number, time: @time, request }
}
