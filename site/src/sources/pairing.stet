// Making requests of one drive's events, by pairing each issue with what became of it.
import ../rules/request { Address, Length, Operation, Request, Time }
import ./drives { Row }
import ./unreadable { Unreadable }

pub type Action = issue | completion | requeue

// What an event has to share with an issue, to be for the same request.
pub data Transfer { address: Address, length: Length, operation: Operation }

pub data Event { line_number: Int, time: Int, action: Action, transfer: Transfer }

// The rows are in the order of their lines. `no_issue` counts the completions that closed nothing.
pub data Paired { rows: List<Row>, withdrawn: Int, no_issue: Int }

// The issues that are still open, with the latest last.
type Open = Map<Transfer, List<Event>>

// The events come in the order of their lines, which decides between those at one time.
pub fn pair(take events: List<Event>, usual_latency: Time) -> Paired fails Unreadable {
  events.sort_by_int(event => event.time)
  var open = Open(), rows = List<Row>(), withdrawn = 0, no_issue = 0
  for event in events {
    match event.action {
      :issue => open.get_or_insert(event.transfer, []).push(event)
      :requeue => if close_latest(edit open, event.transfer) is not none { withdrawn += 1 }
      :completion => if close_latest(edit open, event.transfer) is some(issue) {
        latency = Time.of(event.time - issue.time)
          else fail Unreadable.at(event.line_number, "has a latency of over 52 days")
        rows.push(issue.row(latency, is_latency_assumed: false))
      } else {
        no_issue += 1
      }
    }
  }

  for issue in open.values().flatten() {
    rows.push(issue.row(usual_latency, is_latency_assumed: true))
  }

  rows.sort_by_int(row => row.line_number)
  Paired { rows, withdrawn, no_issue }
}

fn close_latest(edit open: Open, transfer: Transfer) -> Event? {
  edit issues = try open.get(transfer)
  latest = issues.pop()
  if issues.is_empty() { open.swap_remove(transfer) }
  latest
}

fn Event.row(self, latency: Time, is_latency_assumed: Bool) -> Row {
  Transfer { address, length, operation } = @transfer
  request = Request { time: 0, address, length, operation, latency, is_latency_assumed }
  Row { line_number: @line_number, time: @time, request }
}
