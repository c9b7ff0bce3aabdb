// An index that finds the requests near a position in the trace by their addresses.
import ./request { Request }

// The low 32 bits of each request's address. The search spends most of its time scanning these, and
// packing them lets it test several at once.
pub type Addresses { low_bits: List<u32> }

const batch = 32

pub spec fn Addresses.are_for(self, requests: [Request]) -> Bool {
  @low_bits.size == requests.size
    and every position, request in requests { @low_bits[position] == u32.wrap(request.address) }
}

pub fn Addresses.new(requests: [Request]) -> Addresses {
  claim result.are_for(requests)

  Addresses { low_bits: requests.map(request => u32.wrap(request.address)) }
}

pub spec fn Addresses.may_be_near(self, position: Int, lowest: Int, spread: Int) -> Bool {
  0 <= position < @low_bits.size
    and @low_bits[position] -% u32.wrap(lowest) <= (u32.of(spread) else u32.max_value())
}

// The first position that's wanted, among those within `reach` after `position` whose address may
// be from `lowest` to `lowest + spread`. Some are false alarms, so `is_wanted` has to check.
pub fn Addresses.find_near(
  self,
  position: Size,
  reach: Size,
  lowest: Int,
  spread: Int,
  is_wanted: fn(Size) -> Bool,
) -> Size? {
  claim if result is some(hit) {
    position < hit <= position + reach and hit < @low_bits.size and is_wanted(hit)
  }

  claim if result is none {
    every next in position + 1..min(position + 1 + reach, @low_bits.size) {
      not (@may_be_near(next, lowest, spread) and is_wanted(next))
    }
  }

  (base, most) = (u32.wrap(lowest), u32.of(spread) else u32.max_value())
  end = min(position + 1 + reach, @low_bits.size)
  for first in position + 1..end by batch {
    invariant every next in position + 1..min(first, end) {
      not (@may_be_near(next, lowest, spread) and is_wanted(next))
    }

    group = @low_bits[first..min(first + batch, end)]
    var nearest = u32.max_value()
    for i, bits in group {
      invariant every k in 0..i { nearest <= group[k] -% base }

      nearest = min(nearest, bits -% base)
    }

    if nearest > most { continue }

    // Gathering the hits as bits saves a branch for each address.
    var hits: u32 = 0
    for i, bits in group {
      invariant every k in 0..32 { has_bit32(hits, k) == (k < i and group[k] -% base <= most) }

      hits |= u32(bits -% base <= most) << i
    }

    while hits != 0 {
      invariant every k in 0..32 {
        if has_bit32(hits, k) { k < group.size }
      }

      invariant every k in 0..group.size {
        if group[k] -% base <= most and is_wanted(first + k) { has_bit32(hits, k) }
      }

      hit = first + hits.trailing_zeros()
      if is_wanted(hit) { return hit }
      hits &= hits - 1
    }
  }

  none
}

// The last position that's wanted, among those within `reach` before `position` that may be for
// this address.
pub fn Addresses.find_before(
  self,
  position: Size,
  reach: Size,
  address: Int,
  is_wanted: fn(Size) -> Bool,
) -> Size? {
  for earlier in reverse max(position - reach, 0)..position {
    if @low_bits[earlier] == u32.wrap(address) and is_wanted(earlier) { return earlier }
  }

  none
}
