// The round numbers that label each axis.
import ../units { TimeUnit }
import ./viewport { Extent, to_whole }

// `share` is how far along the axis the tick is.
pub data Tick { key value: Int, share: F64, label: Text }

pub fn time_ticks(extent: Extent, most: Int) -> List<Tick> {
  step = round_step(extent, most)
  unit = TimeUnit.suiting(to_whole(extent.to.floor()))
  decimals = max(unit.digits - ("{step}".size - 1), 0)
  ticks_every(step, extent, time => "{unit.exact(time, decimals: decimals)} {unit.symbol}")
}

pub fn address_ticks(extent: Extent, most: Int) -> List<Tick> {
  step = round_step(extent, most)
  ticks_every(step, extent, address => {
    if step >= 1_000_000 and address > 0 {
      "{(address / 1_000_000).with_commas()} M"
    } else {
      address.with_commas()
    }
  })
}

// The smallest of 1, 2, 5, 10, 20 and so on that cuts the extent into no more than `most` parts.
fn round_step(extent: Extent, most: Int) -> Int {
  var power = 1
  loop {
    for step in [power, 2 * power, 5 * power] {
      if F64(step * max(most, 2)) >= extent.size() { return step }
    }

    power *= 10
  }
}

fn ticks_every(step: Int, extent: Extent, label: fn(Int) -> Text) -> List<Tick> {
  first = max(to_whole(extent.from.ceil()), 0).ceil_div(step)
  last = to_whole(extent.to.floor()).floor_div(step)
  List.filled_by(max(last - first + 1, 0), i => {
    value = (first + i) * step
    Tick { value, share: extent.share_at(F64(value)), label: label(value) }
  })
}
