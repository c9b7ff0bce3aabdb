// How times, sizes and shares are written on the page.
import ./rules/request { block_bytes, microsecond, millisecond, second }

pub table TimeUnit | size: Int   | digits: Int | symbol: Str {
  seconds          | second      | 9           | "s"
  milliseconds     | millisecond | 6           | "ms"
  microseconds     | microsecond | 3           | "µs"
  nanoseconds      | 1           | 0           | "ns"
}

pub fn TimeUnit.suiting(time: Int) -> TimeUnit {
  TimeUnit.all.first_where(unit => time >= unit.size) else :nanoseconds
}

// A time as a number of this unit, with all the decimals that it needs and at least `decimals`.
pub fn TimeUnit.exact(self, time: Int, decimals: Int = 0) -> Text {
  var fraction = time % @size, digits = @digits
  while digits > decimals and fraction % 10 == 0 {
    fraction /= 10
    digits -= 1
  }

  if digits == 0 { "{time / @size}" } else { "{time / @size}.{fraction.zero_pad(digits)}" }
}

pub fn exact_time(time: Int) -> Text {
  unit = if time == 0 { TimeUnit.seconds } else { TimeUnit.suiting(time) }
  "{unit.exact(time)} {unit.symbol}"
}

pub fn rough_time(time: Int) -> Text {
  unit = TimeUnit.suiting(time)
  "{three_figures(F64(time) / F64(unit.size))} {unit.symbol}"
}

pub fn size_of_blocks(blocks: Int) -> Text { size_of_bytes(F64(blocks) * F64(block_bytes)) }

pub fn size_of_bytes(bytes: F64) -> Text {
  var amount = bytes
  for unit in ["B", "KiB", "MiB", "GiB", "TiB"] {
    if amount < 1024.0 { return "{three_figures(amount)} {unit}" }
    amount /= 1024.0
  }

  "{three_figures(amount)} PiB"
}

// People count streams from 1.
pub fn stream_name(stream: Size) -> Text { "Stream {stream + 1}" }

// Only none is 0%, and only all is 100%.
pub fn percent(part: Int, whole: Int) -> Text {
  if part == 0 { return "0%" }
  if part == whole { return "100%" }
  share = 100.0 * F64(part) / F64(whole)
  if share < 0.1 { "<0.1%" } else if share > 99.9 { ">99.9%" } else { "{share.to_fixed(1)}%" }
}

fn three_figures(amount: F64) -> Text {
  if amount >= 99.95 or amount == amount.round() { return amount.to_fixed(0) }
  amount.to_fixed(if amount >= 9.995 { 1 } else { 2 })
}

expect [0, 999, 1500, 12_000_000_034].map(exact_time)
  == ["0 s", "999 ns", "1.5 µs", "12.000000034 s"]

expect [0, 1234, 56_780_000, 60 * second].map(rough_time) == ["0 ns", "1.23 µs", "56.8 ms", "60 s"]

expect [0, 1, 8, 3072, 1 << 48].map(size_of_blocks)
  == ["0 B", "512 B", "4 KiB", "1.50 MiB", "128 PiB"]

expect [0, 1, 3333, 9999, 10_000].map(part => percent(part, 10_000))
  == ["0%", "<0.1%", "33.3%", ">99.9%", "100%"]
