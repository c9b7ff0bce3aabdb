// Writing requests out with the stream that each belongs to, in a form that can be pasted back in.
import ../rules/report { Area }
import ../rules/streams { Partition }

// A request that's only partly in the area is written whole.
pub fn to_csv(partition: Partition, area: Area) -> Text {
  var csv = "time_ns,sector,sectors,op,latency_ns,stream\n"
  for position, request in partition.requests {
    if area.part_of(request.time, request.blocks()) is none { continue }
    csv.add(
      "{request.time},{request.address},{request.length},{request.operation.name},{request.latency},"
    )
    if partition.owners[position] is some(stream) {
      csv.add("{stream + 1}\n")
    } else {
      csv.add("random\n")
    }
  }

  csv
}
