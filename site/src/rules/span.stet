// A stretch of time or of addresses. It has `from` in it, and stops just before `to`.
pub data Span { from: Int, to: Int } where from <= to

pub fn Span.size(self) -> Int { @to - @from }

pub fn Span.has(self, point: Int) -> Bool { @from <= point < @to }

// The part that's in both spans, or none if they share nothing.
pub fn Span.overlap(self, other: Span) -> Span? {
  claim every point: Int {
    (@has(point) and other.has(point)) == (result is some(shared) and shared.has(point))
  }

  claim if result is some(shared) { shared.from < shared.to }

  (from, to) = (max(@from, other.from), min(@to, other.to))
  if from < to { Span { from, to } } else { none }
}

// Cuts the span into parts that are as near to equal as whole numbers allow.
pub fn Span.slices(self, count: Int) -> List<Span> {
  require count >= 1

  List.filled_by(count, i => Span {
    from: @from + @size() * i / count,
    to: @from + @size() * (i + 1) / count,
  })
}
