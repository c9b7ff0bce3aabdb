// Short ways to write requests in tests.
import ./request { Address, Operation, Request, microsecond }

// Requests of eight blocks at these addresses, a nanosecond apart.
pub fn at_addresses(addresses: [Address], operation: Operation = :write) -> List<Request> {
  List.filled_by(addresses.size, i => Request {
    time: i,
    address: addresses[i],
    length: 8,
    operation,
  })
}

// Requests of eight blocks, a stride apart. `pace` and `delay` are in microseconds.
pub fn scan(
  count: Int,
  without: [Int] = [],
  first: Int = 0,
  stride: Int = 64,
  pace: Int = 10,
  delay: Int = 0,
  operation: Operation = :write,
) -> List<Request> {
  List.filled_by(count, i => i).filter(i => not without.has(i)).map(i => Request {
    time: (delay + pace * i) * microsecond,
    address: first + stride * i,
    length: 8,
    operation,
  })
}

pub type Few = Int where 0 <= it <= 12

// A request that's small enough to tie and overlap with others all the time.
pub data Small { wait: Few, address: Few, extra_length: Few, operation: Operation, latency: Few }

pub fn from_small(smalls: [Small]) -> List<Request> {
  var requests = List<Request>(), time = 0
  for small in smalls {
    time += small.wait / 3
    requests.push(Request {
      time,
      address: 2 * small.address,
      length: 1 + small.extra_length,
      operation: small.operation,
      latency: small.latency,
    })
  }

  requests
}
