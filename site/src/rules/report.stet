// What's reported about a boxed area of the plot.
import ./blocks
import ./queue { Depth }
import ./request { Request }
import ./rewrites { Rewrite, Rewriting }
import ./span { Span }
import ./streams { Partition }

const profile_slices = 100
const whole_drive = Span { from: 0, to: 1 << 48 }

pub data Area { times: Span, addresses: Span }
  where times.from < times.to and 0 <= addresses.from < addresses.to

// The smallest area that has every request, from its issue to its completion.
pub fn area_around(requests: [Request]) -> Area? {
  claim match result {
    some(area) => every request in requests { area.has_all_of(request) }
    none => requests.is_empty()
  }

  first = try requests.first()
  var earliest = Int(first.time), latest = 0, lowest = Int(first.address), highest = 0
  for request in requests {
    earliest = min(earliest, request.time)
    latest = max(latest, request.time + max(request.latency, 1))
    lowest = min(lowest, request.address)
    highest = max(highest, request.blocks().to)
  }

  Area { times: Span { from: earliest, to: latest }, addresses: Span { from: lowest, to: highest } }
}

// A box has the requests that were issued during it, but only those of their blocks that it covers.
pub fn Area.part_of(self, time: Int, span: Span) -> Span? {
  if @times.has(time) { span.overlap(@addresses) } else { none }
}

// The same, written out for the claims, so that a slip in `part_of` couldn't hide.
pub spec fn Area.has(self, request: Request) -> Bool {
  @times.from <= request.time < @times.to and @blocks_of(request) > 0
}

pub spec fn Area.blocks_of(self, request: Request) -> Int {
  min(request.address + request.length, @addresses.to) - max(request.address, @addresses.from)
}

// None of the request's blocks is outside the area, and nor is any of its time in flight.
pub spec fn Area.has_all_of(self, request: Request) -> Bool {
  @has(request)
    and @blocks_of(request) == request.length
    and request.time + request.latency <= @times.to
}

// How many of the area's requests are in one stream.
pub data Share { key stream: Size, requests: Int }

pub data Census { reads: Int = 0, writes: Int = 0, random: Int = 0, shares: List<Share> = [] }

pub fn Census.total(self) -> Int { @reads + @writes }

// How many of the requests before `end` are in the area and have this owner.
pub spec fn count_owned(partition: Partition, area: Area, owner: Size?, end: Int) -> Int {
  require 0 <= end <= partition.requests.size

  range_list(0, end).count(at => area.has(partition.requests[at]) and partition.owners[at] == owner)
}

pub spec fn Census.is_right(self, partition: Partition, area: Area) -> Bool {
  requests = partition.requests
  @reads == requests.count(request => area.has(request) and request.operation == :read)
    and @writes == requests.count(request => area.has(request) and request.operation == :write)
    and @random == count_owned(partition, area, none, requests.size)
    and (every share in @shares {
      share.requests == count_owned(partition, area, share.stream, requests.size) > 0
    })
    and (every at in 1..@shares.size { @shares[at - 1].stream < @shares[at].stream })
    and @random + @shares.sum(share => share.requests) == @reads + @writes
}

// How many requests for the area's addresses are in flight, whenever they were issued.
spec fn Area.depth_at(self, requests: [Request], moment: Int) -> Int {
  requests.count(
    request => @blocks_of(request) > 0 and request.time <= moment < request.time + request.latency
  )
}

pub spec fn Area.has_peak(self, requests: [Request], peak: Int) -> Bool {
  (every moment in @times.from..@times.to { @depth_at(requests, moment) <= peak })
    and any moment in @times.from..@times.to { @depth_at(requests, moment) == peak }
}

pub data Report {
  area: Area,
  census: Census,
  depth: Depth,
  drive_depth: Depth,  // For the same time, at every address.
  blocks_moved: Int,   // This and the next count a block again each time that it's requested.
  blocks_written: Int,
  distinct_blocks: Int,
  rewriting: Rewriting,
}

pub fn measure(partition: Partition, all_rewrites: [Rewrite], area: Area) -> Report {
  claim every end: Size {
    if end >= area.addresses.to {
      result.distinct_blocks == blocks.covered_below(touched(partition.requests, area), end)
    }
  }

  claim result.area == area and result.census.is_right(partition, area)
  claim result.blocks_moved == partition.requests.sum(request => if area.has(request) {
    area.blocks_of(request)
  } else {
    0
  })

  claim result.blocks_written
    == partition.requests.sum(request => if area.has(request) and request.operation == :write {
      area.blocks_of(request)
    } else {
      0
    })

  claim area.has_peak(partition.requests, result.depth.peak)

  requests = partition.requests[..]
  parts = touched(requests, area)
  Report {
    area,
    census: take_census(partition, area),
    depth: depth_of(requests, area),
    drive_depth: depth_of(requests, Area { ..area, addresses: whole_drive }),
    blocks_moved: parts.sum(part => part.size()),
    blocks_written: count_written(requests, area),
    distinct_blocks: blocks.count_distinct(parts),
    rewriting: rewrites.summarize(rewrites_from(requests, all_rewrites, area)),
  }
}

// No part of the rule, such as its longest pause, changes a box's depth, blocks or rewrites.
pub proof fn ignores_the_rule(one: Partition, other: Partition, found: [Rewrite], area: Area) {
  require one.requests == other.requests
  claim if measure(one, found, area) returns first and measure(other, found, area) returns second {
    identical(first, Report { ..second, census: first.census })
  }
}

// The part of each request that's in the area.
pub fn touched(requests: [Request], area: Area) -> List<Span> {
  claim every block: Int {
    blocks.covers(result, block)
      == (area.addresses.from <= block < area.addresses.to and any request in requests {
        area.times.from <= request.time < area.times.to
          and request.address <= block < request.address + request.length
      })
  }

  claim every part in result { 0 <= part.from and part.to <= area.addresses.to }
  claim result.sum(part => part.size())
    == requests.sum(request => if area.has(request) { area.blocks_of(request) } else { 0 })

  requests.filter_map(request => area.part_of(request.time, request.blocks()))
}

fn take_census(partition: Partition, area: Area) -> Census {
  claim result.is_right(partition, area)

  var census = Census {}, counts = List.filled(partition.streams.size, 0)
  for position, request in partition.requests {
    invariant census.reads
      == partition.requests[..position].count(done => area.has(done) and done.operation == :read)
    invariant census.writes
      == partition.requests[..position].count(done => area.has(done) and done.operation == :write)
    invariant census.random == count_owned(partition, area, none, position)
    invariant every stream, count in counts {
      count == count_owned(partition, area, stream, position)
    }

    invariant census.random + counts.sum() == census.reads + census.writes

    if area.part_of(request.time, request.blocks()) is none { continue }
    if request.operation == :read { census.reads += 1 } else { census.writes += 1 }
    if partition.owners[position] is some(stream) {
      counts[stream] += 1
    } else {
      census.random += 1
    }
  }

  for stream, requests in counts {
    invariant census.shares.sum(share => share.requests) == counts[..stream].sum()
    invariant every share in census.shares {
      share.stream < stream and share.requests == counts[share.stream] > 0
    }

    invariant every at in 1..census.shares.size {
      census.shares[at - 1].stream < census.shares[at].stream
    }

    if requests > 0 { census.shares.push(Share { stream, requests }) }
  }

  census
}

fn depth_of(requests: [Request], area: Area) -> Depth {
  claim area.has_peak(requests, result.peak)

  flights = requests.filter_map(request => {
    if request.blocks().overlap(area.addresses) is none { none } else { some(request.in_flight()) }
  })

  prove every moment: Int {
    queue.depth_at(flights, moment) == area.depth_at(requests, moment)
  }

  queue.measure_depth(flights, area.times, profile_slices)
}

fn count_written(requests: [Request], area: Area) -> Int {
  requests.sum(request => {
    if request.operation == :read { return 0 }
    area.part_of(request.time, request.blocks())?.size() else 0
  })
}

// What became of the writes in the area. The next write may be at any later time, in the box or
// not.
fn rewrites_from(requests: [Request], all_rewrites: [Rewrite], area: Area) -> List<Rewrite> {
  all_rewrites.filter_map(rewrite => {
    part = try area.part_of(requests[rewrite.writer].time, rewrite.blocks)
    Rewrite { ..rewrite, blocks: part }
  })
}
