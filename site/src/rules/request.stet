// One request to the drive. Times are in nanoseconds, and addresses and lengths are in blocks.
import ./span { Span }

pub const block_bytes = 512

pub const microsecond = 1000
pub const millisecond = 1000 * microsecond
pub const second = 1000 * millisecond

// These limits keep times and addresses below 2^53, where a browser's numbers are exact. They
// allow for 52 days, a drive of 128 PiB, and a request of 512 GiB.
pub type Time = Int where 0 <= it < 1 << 52
pub type Address = Int where 0 <= it < 1 << 48
pub type Length = Int where 1 <= it <= 1 << 30

pub type Operation = read | write

pub data Request {
  time: Time,
  address: Address,
  length: Length,
  operation: Operation = :write,
  latency: Time = 0,
  // What a trace didn't give still counts in streams and figures, but isn't downloaded.
  is_operation_assumed: Bool = false,
  is_latency_assumed: Bool = false,
}

pub fn Request.blocks(self) -> Span { Span { from: @address, to: @address + @length } }

// From when the request was issued until it completed.
pub fn Request.in_flight(self) -> Span { Span { from: @time, to: @time + @latency } }

pub fn Request.repeats(self, other: Request) -> Bool {
  @address == other.address and @operation == other.operation
}

pub spec fn are_in_order(requests: [Request]) -> Bool {
  every later in 0..requests.size {
    every earlier in 0..later { requests[earlier].time <= requests[later].time }
  }
}
