// Writing requests out with the stream that each belongs to, in a form that can be pasted back in.
import ../rules/report { Area }
import ../rules/streams { Partition }

const header = "time_ns,sector,sectors,op,latency_ns,stream\n"

// The number of the stream that has this request as a member, counting from 1 as the page does.
spec fn label_for(partition: Partition, position: Size) -> [u8] {
  match partition.streams.find_where(stream => stream.members.has(position)) {
    some(id) => signed_decimal(id + 1)
    none => "random".bytes
  }
}

// A line for each request before `end` that's in the area, with an empty field for what was
// assumed.
spec fn lines_for(partition: Partition, area: Area, end: Int) -> [u8] {
  require end <= partition.requests.size
  decreases end

  if end <= 0 { return [] }
  request = partition.requests[end - 1]
  earlier = lines_for(partition, area, end - 1)
  if not area.has(request) { return earlier }
  earlier
    + "{request.time},{request.address},{request.length},".bytes
    + (if request.is_operation_assumed { ",".bytes } else { "{request.operation.name},".bytes })
    + (if request.is_latency_assumed { ",".bytes } else { "{request.latency},".bytes })
    + label_for(partition, end - 1)
    + "\n".bytes
}

pub spec fn download_for(partition: Partition, area: Area) -> [u8] {
  header.bytes + lines_for(partition, area, partition.requests.size)
}

// A request that's only partly in the area is written whole.
pub fn to_csv(partition: Partition, area: Area) -> Text {
  claim result.bytes == download_for(partition, area)

  var csv: Text = header
  for position, request in partition.requests {
    invariant csv.bytes == header.bytes + lines_for(partition, area, position)

    prove partition.streams.find_where(stream => stream.members.has(position))
      == partition.owners[position]
    if area.part_of(request.time, request.blocks()) is none { continue }
    csv.add("{request.time},{request.address},{request.length},")
    if request.is_operation_assumed { csv.add(",") } else { csv.add("{request.operation.name},") }
    if request.is_latency_assumed { csv.add(",") } else { csv.add("{request.latency},") }
    if partition.owners[position] is some(stream) {
      csv.add("{stream + 1}\n")
    } else {
      csv.add("random\n")
    }
  }

  csv
}
