import random

// There are few times and transfers, so that events often tie and compete.
fn draw_events(seed: u32) -> List<Event> {
  var rng = random.new(seed)
  List.filled_by(rng.below(30), index => Event {
    line_number: index + 1,
    time: rng.below(8),
    action: [Action.issue, :issue, :completion, :completion, :requeue][rng.below(5)],
    transfer: Transfer {
      address: [100, 100, 100, 108][rng.below(4)],
      length: [8, 8, 8, 16][rng.below(4)],
      operation: [Operation.write, :write, :write, :read][rng.below(4)],
    },
  })
}

// Looks back from each completion or requeue through all that came before it.
fn pair_slowly(events: [Event], usual_latency: Time) -> Paired {
  in_order = events.sorted_by(event => (event.time, event.line_number))
  var closers = Map<Int, Event>(), paired = Paired { rows: [], withdrawn: 0, no_issue: 0 }
  for at, event in in_order {
    if event.action == :issue { continue }
    latest = in_order[..at].last_where(
      it => it.action == :issue
        and it.transfer == event.transfer
        and not closers.has(it.line_number)
    )
    if latest is some(issue) {
      closers[issue.line_number] = event
    } else if event.action == :completion {
      paired.no_issue += 1
    }
  }

  for issue in events.filter(event => event.action == :issue) {
    closer = closers.get(issue.line_number)
    if closer?.action == Action.requeue {
      paired.withdrawn += 1
      continue
    }

    request = Request {
      time: 0,
      address: issue.transfer.address,
      length: issue.transfer.length,
      operation: issue.transfer.operation,
      latency: if closer is some(done) { done.time - issue.time } else { usual_latency },
      is_latency_assumed: closer is none,
    }

    paired.rows.push(Row { line_number: issue.line_number, time: issue.time, request })
  }

  paired
}

test "a completion or a requeue closes the latest open issue of the same transfer" (seed: u32) {
  events = draw_events(seed)
  expect pair(events, 77) == pair_slowly(events, 77)
}

test "a latency that's too long is refused by its completion's line" {
  transfer = Transfer { address: 0, length: 8, operation: :read }
  issue = Event { line_number: 1, time: 0, action: :issue, transfer }
  completion = Event { line_number: 2, time: 1 << 52, action: :completion, transfer }
  expect pair([issue, completion], 77) fails Unreadable {
    message: "Line 2 has a latency of over 52 days.",
  }
}
