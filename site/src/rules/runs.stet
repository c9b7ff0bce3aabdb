// A run is some requests that follow a pattern, as positions in the trace. It may be too short for
// a stream.

// Takes steps from `start` for as long as there are any, or until it has `most` members.
pub fn follow(start: Size, step: fn(Size) -> Size?, most: Int = Int.max_value()) -> List<Size> {
  var members: List<Size> = [start], position = start
  while members.size < most and step(position) is some(next) {
    members.push(next)
    position = next
  }

  members
}
