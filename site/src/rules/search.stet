// Pulling the streams out of a trace. It's given the whole trace and the rule, and nothing about
// what's on the screen, which is why zooming can't change its answer.
import ./addresses { Addresses }
import ./request { Request }
import ./sequences
import ./streams { Partition, Rule, Stream }
import ./strides

// Sequential streams go first, or else every second request of one would pass for a stride.
pub fn untangle(take requests: List<Request>, rule: Rule) -> Partition {
  claim result.requests == old requests and result.rule == rule

  // No sequential stream is left among the random requests, unless chance could explain it.
  claim every stream: Stream {
    if sequences.is_missed(stream, result) {
      sequences.leads_to_repeats(stream.members[0], old requests, rule)
    }
  }

  addresses = Addresses(requests)
  var partition = Partition(requests, rule)
  sequences.find_all(edit partition, addresses)
  strides.find_all(edit partition, addresses)
  partition
}
