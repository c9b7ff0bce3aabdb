// Counting blocks exactly, however the requests for them overlap.
import ./span { Span }

pub spec fn covers(spans: [Span], block: Int) -> Bool {
  any span in spans { span.from <= block < span.to }
}

// The slow and obvious count: go through the blocks below `end`, and ask whether any span has each.
pub spec fn covered_below(spans: [Span], end: Int) -> Int {
  decreases end

  if end <= 0 { 0 } else { covered_below(spans, end - 1) + Int(covers(spans, end - 1)) }
}

// How many different blocks the spans have between them.
pub fn count_distinct(spans: [Span]) -> Int {
  proved require every span in spans { span.from >= 0 }
  claim every end: Size {
    if spans.all(span => span.to <= end) { result == covered_below(spans, end) }
  }

  var rising = spans.list()
  rising.sort_by_int(span => span.from)
  prove every end: Size { covered_below(rising, end) == covered_below(spans, end) }

  count_rising(rising)
}

// Sweeps up the addresses, and counts only what each span adds beyond the furthest block so far.
fn count_rising(spans: [Span]) -> Int {
  proved require every span in spans { span.from >= 0 }
  proved require every at in 1..spans.size { spans[at - 1].from <= spans[at].from }
  claim every end: Size {
    if spans.all(span => span.to <= end) { result == covered_below(spans, end) }
  }

  var count = 0, reached = 0
  for at, span in spans {
    invariant reached >= 0 and count == covered_below(spans[..at], reached)
    invariant every done in spans[..at] { done.to <= reached }
    invariant reached == 0 or spans[..at].any(done => done.to == reached)

    // This is why the sweep needn't look back: there's no gap where a later span could start.
    invariant if at > 0 {
      every block in spans[at - 1].from..reached { covers(spans[..at], block) }
    }

    proof same_blocks_same_count(spans[..at], spans[..at + 1], reached)
    if span.to > reached {
      first_new = max(span.from, reached)
      proof run_adds_its_size(spans[..at + 1], first_new, span.to)
      count += span.to - first_new
      reached = span.to
    }
  }

  count
}

proof fn same_blocks_same_count(these: [Span], those: [Span], end: Int) {
  require every block in 0..end { covers(these, block) == covers(those, block) }
  decreases end
  claim covered_below(these, end) == covered_below(those, end)

  if end > 0 { same_blocks_same_count(these, those, end - 1) }
}

proof fn run_adds_its_size(spans: [Span], from: Int, to: Int) {
  require 0 <= from <= to, every block in from..to { covers(spans, block) }
  decreases to
  claim covered_below(spans, to) == covered_below(spans, from) + to - from

  if to > from { run_adds_its_size(spans, from, to - 1) }
}
