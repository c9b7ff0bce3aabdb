// Finds the next request for an address without reading all those in between. The search for
// strides asks that millions of times.
import ./request { Request }

const bucket_bits = 16

// Each bucket is a chain of positions in rising order, which ends with the size of the trace.
pub type Upcoming { heads: List<Size>, links: List<Size> }

// An index of just the requests at `positions`, which are in rising order.
pub fn Upcoming.new(requests: [Request], positions: [Size]) -> Upcoming {
  var heads: List<Size> = List.filled(1 << bucket_bits, requests.size)
  var links: List<Size> = List.filled(requests.size, requests.size)
  for position in reverse positions {
    links[position] = replace(edit heads[bucket_of(requests[position].address)], position)
  }

  Upcoming { heads, links }
}

// Forgets the earliest request that's left, so that later lookups needn't step over it.
pub fn Upcoming.pass(edit self, address: Int, position: Size) {
  @heads[bucket_of(address)] = @links[position]
}

// The first position up to `last` that's wanted, among those that may be for this address.
pub fn Upcoming.find(self, address: Int, last: Int, is_wanted: fn(Size) -> Bool) -> Size? {
  var position = @heads[bucket_of(address)]
  while position <= last and position < @links.size {
    if is_wanted(position) { return position }
    position = @links[position]
  }

  none
}

// Fibonacci hashing spreads out addresses that are all multiples of some power of two.
fn bucket_of(address: Int) -> Size {
  Size((u64.wrap(address) *% 0x9e37_79b9_7f4a_7c15) >> (64 - bucket_bits))
}
