// Short ways to write requests in tests.
import ./request { Address, Operation, Request }

// Requests of eight blocks at these addresses, a nanosecond apart.
pub fn at_addresses(addresses: [Address], operation: Operation = :write) -> List<Request> {
  List.filled_by(addresses.size, i => Request {
    time: i,
    address: addresses[i],
    length: 8,
    operation,
  })
}

pub type Few = Int where 0 <= it <= 12

// A request that's small enough to tie and overlap with others all the time.
pub data Small { wait: Few, address: Few, extra_length: Few, operation: Operation, latency: Few }

pub fn from_small(smalls: [Small]) -> List<Request> {
  var requests = List<Request>(), time = 0
  for small in smalls {
    time += small.wait / 3
    requests.push(Request {
      time,
      address: 2 * small.address,
      length: 1 + small.extra_length,
      operation: small.operation,
      latency: small.latency,
    })
  }

  requests
}
