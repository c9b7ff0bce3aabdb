import random

test "a time is read exactly, wherever its point is and whatever its unit" (
  seed: u32,
  unit: TimeUnit,
) {
  var rng = random.new(seed)
  time = rng.below(1 << rng.between(1, 62))
  expect read_time(unit.exact(time), unit) == time

  digits = "{time}"
  point = rng.between(0, digits.size)
  exponent = digits.size - point - unit.digits
  expect read_time("{digits[..point]}.{digits[point..]}{each("e", "E")}{exponent}", unit) == time
}

// A program that prints a float in full writes 2e-5 like this.
expect read_time("1.999999999999999909e-05", :seconds) == 20_000
expect read_time("+1.5e+03", :nanoseconds) == 1500 and read_time("4e-12", :seconds) == 0
expect read_time(each("e5", ".e5", "1e", "1e1.5", "1e2e3", "1.2.3e4", "1xe-20"), :seconds) is none
