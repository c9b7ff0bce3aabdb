// Finding the request that's under the pointer.
import ../rules/request { Request, are_in_order }
import ../rules/streams { Partition }
import ./picture { Scene }
import ./viewport { Point }

const reach_in_pixels = 8.0

// A stream is a thin line through a cloud of random requests, so it wins unless one of those is
// this many pixels nearer.
const stream_advantage = 4.0

// `at` is the point of the request's mark that's nearest to the pointer.
pub data Hit { request: Request, owner: Size?, at: Point }

pub fn nearest(partition: Partition, scene: Scene, pointer: Point) -> Hit? {
  proved require are_in_order(partition.requests)

  (requests, times) = (partition.requests[..], scene.viewport.times)
  slack = reach_in_pixels / F64(scene.width)
  (earliest, latest) =
    (times.value_at(pointer.across - slack), times.value_at(pointer.across + slack))

  var best: Hit? = none, best_score = reach_in_pixels
  for position in requests.partition_point(request => F64(request.time) < earliest)..requests.size {
    (request, owner) = (requests[position], partition.owners[position])
    if F64(request.time) > latest { break }
    at = closest_point(request, scene, pointer)
    distance = pixels_between(at, pointer, scene)
    score = if owner is none { distance } else { distance - stream_advantage }
    if distance <= reach_in_pixels and score <= best_score {
      (best, best_score) = (Hit { request, owner, at }, score)
    }
  }

  best
}

fn closest_point(request: Request, scene: Scene, pointer: Point) -> Point {
  addresses = scene.viewport.addresses
  Point {
    across: scene.viewport.times.share_at(F64(request.time)),
    up: pointer.up.clamp(
      addresses.share_at(F64(request.address)),
      addresses.share_at(F64(request.blocks().to)),
    ),
  }
}

fn pixels_between(one: Point, other: Point, scene: Scene) -> F64 {
  (across, up) =
    ((one.across - other.across) * F64(scene.width), (one.up - other.up) * F64(scene.height))
  (across * across + up * up).sqrt()
}
