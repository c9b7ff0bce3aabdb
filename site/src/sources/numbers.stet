// Reading a time or a whole number, as it's pasted or typed.
import ../units { TimeUnit }

// A time in nanoseconds. The digits are read one by one, since a float would round away the
// microseconds of a time that's counted from 1970.
pub fn read_time(field: Str, unit: TimeUnit) -> Int? {
  if field.has('e') or field.has('E') { return read_scientific(field, unit) }
  (whole, fraction) = field.cut('.')
  var time = if whole.is_empty() and field.size > 1 {
    0
  } else {
    try (try whole.parse_digits(10)).checked_mul(unit.size)
  }

  var place = unit.size
  for digit in (fraction else "").bytes {
    place /= 10
    time = try time.checked_add(place * try digit.to_digit(10))
  }

  time
}

// This rounds to the nearest nanosecond, since a float that's printed in full may end in 9999.
fn read_scientific(field: Str, unit: TimeUnit) -> Int? {
  unsigned = (field.strip_prefix("+") else field).lower_ascii()
  (number, exponent) = unsigned.cut('e')
  (whole, fraction) = number.cut('.')
  digits = whole + (fraction else "")
  if digits.is_empty() or not digits.bytes.all(digit => digit.is_digit()) { return none }

  // This many of the digits come before the point, once the time is in nanoseconds.
  places = whole.size + unit.digits + try i16.of(try (try exponent).to_int())
  var time = 0
  for place in 0..places {
    time = try (try time.checked_mul(10)).checked_add(Int((digits.bytes.get(place) else '0') - '0'))
  }

  time.checked_add(Int((digits.bytes.get(places) else '0') >= '5'))
}

pub fn read_whole(field: Str) -> Int? {
  if field.starts_with("0x") or field.starts_with("0X") {
    field[2..].parse_digits(16)
  } else {
    field.parse_digits(10)
  }
}

expect read_time("1800000000.000000123", :seconds) == 1_800_000_000_000_000_123
expect read_time("1.5", :milliseconds) == 1_500_000 and read_time(".0019", :microseconds) == 1
expect read_time("1e-05", :seconds) == 10_000
expect read_time(each("", ".", "-1", "-1e3", "1.2.3", "1e99", "99999999999"), :seconds) is none
expect read_whole("0x1F") == 31 and read_whole("31") == 31
expect read_whole(each("", "0x", "-1", "1.5")) is none
expect read_time("1.800000000000001e15", :microseconds) == 1_800_000_000_000_001_000
