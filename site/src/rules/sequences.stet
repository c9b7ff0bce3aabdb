// Finding streams in which each request starts where the last one ended.
import ./runs { Addresses }
import ./streams { Partition, Stream }

pub fn find_all(edit partition: Partition, addresses: Addresses) {
  claim partition.requests == old partition.requests and partition.rule == old partition.rule

  for start in 0..partition.requests.size {
    if not partition.is_random(start) { continue }
    members = runs.follow(start, position => best_step(partition, addresses, position))
    if members.size <= partition.rule.min_steps { continue }
    if runs.is_by_chance(partition, addresses, members) { continue }
    _ = partition.declare(Stream { pattern: :sequential, members })
  }
}

// Where streams cross, a stranger may ask for just the block that this stream wants next. So the
// soonest request that fits gives way to a later one for the same block, if that one keeps the
// stream's length or if the soonest leads nowhere.
fn best_step(partition: Partition, addresses: Addresses, position: Size) -> Size? {
  requests = partition.requests[..]
  soonest = try first_step(partition, addresses, position, _ => true)
  (address, length) = (requests[soonest].address, requests[position].length)
  if requests[soonest].length == length { return soonest }

  rival = first_step(partition, addresses, position, next => {
    next > soonest and requests[next].address == address
  }) else return soonest

  alike = first_step(partition, addresses, position, next => {
    requests[next].address == address and requests[next].length == length
  })

  if alike is not none { return alike }
  if first_step(partition, addresses, soonest, _ => true) is none { rival } else { soonest }
}

fn first_step(
  partition: Partition,
  addresses: Addresses,
  position: Size,
  is_wanted: fn(Size) -> Bool,
) -> Size? {
  (requests, rule) = (partition.requests[..], partition.rule)
  last = requests[position]
  addresses.find_near(position, rule.reach, last.blocks().to, rule.max_skip, next => {
    partition.is_random(next) and rule.fits(:sequential, last, requests[next]) and is_wanted(next)
  })
}
