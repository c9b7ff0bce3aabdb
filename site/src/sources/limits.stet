// Refusing a line, in either format, for a number that's more than a request can hold.
import ../rules/request { Address, Length, Time }
import ./unreadable { Unreadable }

pub fn address(block: i128, line_number: Int) -> Address {
  Address.of(block) else fail Unreadable.at(line_number, "has an address beyond 128 PiB")
}

pub fn length(blocks: i128, line_number: Int) -> Length {
  Length.of(blocks) else fail Unreadable.at(line_number, "has a length of over 512 GiB")
}

pub fn latency(nanoseconds: Int, line_number: Int) -> Time {
  Time.of(nanoseconds) else fail Unreadable.at(line_number, "has a latency of over 52 days")
}
