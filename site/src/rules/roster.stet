// A line of facts about each stream.
import ./report { Area }
import ./request { Operation }
import ./streams { Partition, Pattern }

// `stream` is its position among the partition's streams.
pub data Entry {
  stream: Size,
  pattern: Pattern,
  operation: Operation,
  requests: Int,
  blocks: Int,
  area: Area,
}

pub spec fn Entry.describes_its_stream(self, partition: Partition) -> Bool {
  @stream < partition.streams.size
    and @pattern == partition.streams[@stream].pattern
    and @requests == partition.streams[@stream].members.size
}

// The streams that have the most requests, largest first.
pub fn largest(partition: Partition, most: Size) -> List<Entry> {
  claim result.size == min(most, partition.streams.size)
  claim every entry in result { entry.describes_its_stream(partition) }
  claim every at in 1..result.size { result[at - 1].requests >= result[at].requests }

  var ids: List<Size> = List.filled_by(partition.streams.size, id => id)
  ids.sort_by_int(id => -partition.streams[id].members.size)
  ids[..min(most, ids.size)].map(id => describe(partition, id))
}

fn describe(partition: Partition, id: Size) -> Entry {
  stream = partition.streams[id]
  members = stream.members.map(position => partition.requests[position])
  Entry {
    stream: id,
    pattern: stream.pattern,
    operation: members[0].operation,
    requests: members.size,
    blocks: members.sum(request => request.length),
    area: report.area_around(members) else panic("a stream has members"),
  }
}
