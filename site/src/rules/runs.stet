// What the searches for sequential and strided streams share.
import ./request { Request }

// The low 32 bits of each request's address. The search spends most of its time scanning these, and
// packing them lets it test several at once.
pub type Addresses { low_bits: List<u32> }

const batch = 32

pub fn Addresses.new(requests: [Request]) -> Addresses {
  Addresses { low_bits: requests.map(request => u32.wrap(request.address)) }
}

// The first position that's wanted, among those within `reach` after `position` whose address may
// be from `lowest` to `lowest + spread`. Some are false alarms, so `is_wanted` has to check.
pub fn Addresses.find_near(self, position: Size, reach: Size, lowest: Int, spread: Int, is_wanted: fn(Size) -> Bool) -> Size? {
  (base, most) = (u32.wrap(lowest), u32.of(spread) else u32.max_value())
  end = min(position + 1 + reach, @low_bits.size)
  for first in position + 1..end by batch {
    group = @low_bits[first..min(first + batch, end)]
    var nearest = u32.max_value()
    for bits in group { nearest = min(nearest, bits -% base) }
    if nearest > most { continue }
    for i, bits in group {
      if bits -% base <= most and is_wanted(first + i) { return first + i }
    }
  }

  none
}

// Takes steps from `start` for as long as there are any.
pub fn follow(start: Size, step: fn(Size) -> Size?) -> List<Size> {
  var members: List<Size> = [start], position = start
  while step(position) is some(next) {
    members.push(next)
    position = next
  }

  members
}
