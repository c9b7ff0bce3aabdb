// Queue depth is how many requests have been issued and haven't yet completed.
part proofs/queue

import ./span { Span }

// `mean` is weighted by time, and counts idle time as a depth of 0. `profile` has the mean for each
// of some equal slices of the window.
pub data Depth { mean: F64, peak: Int, profile: List<F64> }

pub spec fn depth_at(flights: [Span], moment: Int) -> Int {
  flights.count(flight => flight.from <= moment < flight.to)
}

// The depth during a window, given when each request was in flight. A request that completes just
// as another is issued doesn't overlap it.
pub fn measure_depth(flights: [Span], window: Span, max_slices: Int) -> Depth {
  require window.from < window.to, max_slices >= 1
  claim every moment in window.from..window.to { depth_at(flights, moment) <= result.peak }
  claim any moment in window.from..window.to { depth_at(flights, moment) == result.peak }

  inside = flights.filter_map(flight => flight.overlap(window))
  prove every moment: Int {
    depth_at(inside, moment) == if window.has(moment) { depth_at(flights, moment) } else { 0 }
  }

  slices = window.slices(min(max_slices, window.size()))
  busy = busy_times(inside, slices)
  Depth {
    mean: busy.sum() / F64(window.size()),
    peak: peak_depth(inside),
    profile: List.filled_by(slices.size, i => busy[i] / F64(slices[i].size())),
  }
}

// The depth only rises when a request is issued, so it's enough to look at those moments.
fn peak_depth(flights: [Span]) -> Int {
  claim every moment: Int { depth_at(flights, moment) <= result }
  claim result == 0 or any moment: Int { depth_at(flights, moment) >= result }

  var issues = flights.map(flight => flight.from), completions = flights.map(flight => flight.to)
  issues.sort()
  completions.sort()
  prove every moment: Int {
    depth_at(flights, moment) == count_up_to(issues, moment) - count_up_to(completions, moment)
  } by {
    issued_less_completed(flights, moment)
  }

  var peak = 0, completed = 0
  for earlier, moment in issues {
    invariant 0 <= completed <= completions.size and peak >= 0
    invariant completed == 0 or earlier > 0 and completions[completed - 1] <= issues[earlier - 1]
    invariant every done in 0..earlier { done + 1 - count_up_to(completions, issues[done]) <= peak }
    invariant peak == 0 or any done in 0..earlier { depth_at(flights, issues[done]) >= peak }

    while completions.get(completed) is some(end) and end <= moment {
      invariant 0 <= completed <= completions.size
        and (completed == 0 or completions[completed - 1] <= moment)

      completed += 1
    }

    proof counted_come_first(completions, moment)
    proof counted_come_first(issues, moment)
    prove completed == count_up_to(completions, moment)
    prove depth_at(flights, moment) >= earlier + 1 - completed
    peak = max(peak, earlier + 1 - completed)
  }

  prove every moment: Int { depth_at(flights, moment) <= peak } by {
    counted_come_first(issues, moment)
    spec issued = count_up_to(issues, moment)
    prove if issued > 0 {
      count_up_to(completions, issues[issued - 1]) <= count_up_to(completions, moment)
    }
  }

  peak
}

// The time that requests spent in flight during each slice, added together.
fn busy_times(flights: [Span], slices: [Span]) -> List<F64> {
  var busy = List.filled(slices.size, 0.0)
  for flight in flights {
    for i in slices.partition_point(slice => slice.to <= flight.from)..slices.size {
      shared = flight.overlap(slices[i]) else break
      busy[i] += F64(shared.size())
    }
  }

  busy
}
