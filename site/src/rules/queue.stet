// Queue depth is how many requests have been issued and haven't yet completed.
import ./span { Span }

// `mean` is weighted by time, and counts idle time as a depth of 0. `profile` has the mean for each
// of some equal slices of the window.
pub data Depth { mean: F64, peak: Int, profile: List<F64> }

// The depth during a window, given when each request was in flight. A request that completes just
// as another is issued doesn't overlap it.
pub fn measure_depth(flights: [Span], window: Span, max_slices: Int) -> Depth {
  require window.from < window.to, max_slices >= 1

  inside = flights.filter_map(flight => flight.overlap(window))
  slices = window.slices(min(max_slices, window.size()))
  busy = busy_times(inside, slices)
  Depth {
    mean: busy.sum() / F64(window.size()),
    peak: peak_depth(inside),
    profile: List.filled_by(slices.size, i => busy[i] / F64(slices[i].size())),
  }
}

// The depth only rises when a request is issued, so it's enough to look at those moments.
fn peak_depth(flights: [Span]) -> Int {
  var issues = flights.map(flight => flight.from), completions = flights.map(flight => flight.to)
  issues.sort()
  completions.sort()

  var peak = 0, completed = 0
  for earlier, moment in issues {
    while completions.get(completed) is some(end) and end <= moment { completed += 1 }
    peak = max(peak, earlier + 1 - completed)
  }

  peak
}

// The time that requests spent in flight during each slice, added together.
fn busy_times(flights: [Span], slices: [Span]) -> List<F64> {
  var busy = List.filled(slices.size, 0.0)
  for flight in flights {
    for i in slices.partition_point(slice => slice.to <= flight.from)..slices.size {
      shared = flight.overlap(slices[i]) else break
      busy[i] += F64(shared.size())
    }
  }

  busy
}
