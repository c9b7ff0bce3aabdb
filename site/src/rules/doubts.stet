// What's remembered of the strided runs that were put down to chance. Their requests stay random,
// and every second or third of them could otherwise pass for a wider stream.
import ./streams { Partition }

// For each request, the one that came next in the first such run, which had the finest stride.
pub type Doubts { successors: List<Size?> }

pub fn Doubts.new(count: Size) -> Doubts { Doubts { successors: List<Size?>.filled(count, none) } }

pub fn Doubts.add(edit self, members: [Size]) {
  for step in 1..members.size {
    edit successor = @successors[members[step - 1]]
    if successor is none { successor = members[step] }
  }
}

// Where a doubted run goes from this request, unless a stream has since taken that step away.
pub fn Doubts.after(self, partition: Partition, position: Size) -> Size? {
  next = try @successors[position]
  if partition.is_random(next) { next } else { none }
}

// Whether this run looks picked out of doubted ones. It skips one where that takes a different step
// before this has taken two. A real stream does so only now and then, as it crosses a hot region.
pub fn Doubts.explain(self, partition: Partition, members: [Size]) -> Bool {
  var skips = 0
  for step in 2..members.size {
    next = @after(partition, members[step - 2]) else continue
    skips += Int(next != members[step - 1] and next < members[step])
  }

  4 * skips >= members.size - 1
}
