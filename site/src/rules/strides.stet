// Finding streams in which each request starts a fixed distance beyond the last one's start.
import ./runs { Addresses }
import ./streams { Partition, Stream }
import ./upcoming { Upcoming }

pub fn find_all(edit partition: Partition, addresses: Addresses) {
  claim partition.requests == old partition.requests and partition.rule == old partition.rule

  var upcoming = Upcoming(partition.requests, random_positions(partition))
  for start in 0..partition.requests.size {
    if not partition.is_random(start) { continue }
    upcoming.pass(partition.requests[start].address, start)
    stream = Search { partition, addresses, upcoming }.stream_from(start) else continue
    if runs.is_by_chance(partition, addresses, stream.members) { continue }
    _ = partition.declare(stream)
  }
}

fn random_positions(partition: Partition) -> List<Size> {
  var positions = List<Size>()
  for position, owner in partition.owners {
    if owner is none { positions.push(position) }
  }

  positions
}

type Search { partition: read Partition, addresses: read Addresses, upcoming: read Upcoming }

// A stray request just before a stream can line up with, say, every fifth request of it. Following
// that stride would break the real stream into pieces, so it's passed over.
fn Search.stream_from(self, start: Size) -> Stream? {
  stride = try @first_stride(start, (second, coarse) => {
    finer = @first_stride(second, (_, _) => true) else return true
    finer == coarse or coarse % finer != 0
  })

  Stream {
    pattern: :strided(stride),
    members: runs.follow(start, position => @step(position, stride)),
  }
}

// Tries each request within reach as the second of a stream, soonest first, and returns the first
// stride that goes on for long enough and is wanted.
fn Search.first_stride(self, start: Size, is_wanted: fn(Size, Int) -> Bool) -> Int? {
  (requests, rule) = (@partition.requests[..], @partition.rule)
  first = requests[start]
  chosen = try @addresses.find_near(
    start,
    rule.reach,
    first.address + 1,
    rule.max_stride,
    second => {
      stride = requests[second].address - first.address
      @partition.is_random(second)
        and rule.fits(:strided(stride), first, requests[second])
        and @goes_on(second, stride)
        and is_wanted(second, stride)
    },
  )

  requests[chosen].address - first.address
}

// Whether a stride that has taken one step, to `second`, takes the rest that the rule asks for.
fn Search.goes_on(self, second: Size, stride: Int) -> Bool {
  (steps, reach) = (@partition.rule.min_steps - 1, @partition.rule.reach)

  // In a busy region most strides take a few steps by luck, so it's quicker to try the last first.
  goal = @partition.requests[second].address + steps * stride
  if @upcoming.find(goal, second + steps * reach, _ => true) is none { return false }

  var position = second
  for _ in 0..steps { position = @step(position, stride) else return false }
  true
}

fn Search.step(self, position: Size, stride: Int) -> Size? {
  (requests, rule) = (@partition.requests[..], @partition.rule)
  @upcoming.find(requests[position].address + stride, position + rule.reach, next => {
    rule.allows_step(requests, :strided(stride), position, next) and @partition.is_random(next)
  })
}
