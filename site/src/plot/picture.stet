// Drawing the requests. Each is a mark as tall as its blocks, at the time that it was issued.
import ../rules/request { Request }
import ../rules/rewrites { Band }
import ../rules/streams { Partition }
import ./inks
import ./raster { Ink, Raster, Rectangle }
import ./viewport { Viewport }

pub table Coloring | label: Str {
  plain            | "As received"
  streams          | "Streams"
  operations       | "Reads and writes"
  rewrites         | "Rewrites"
}

// The requests that keep their color. The others are faded.
pub type Spotlight = everything | all_streams | random | stream(Size)

fn Spotlight.is_on(self, owner: Size?) -> Bool {
  match self {
    :everything => true
    :all_streams => owner is not none
    :random => owner is none
    :stream(stream) => owner == stream
  }
}

// All that a picture depends on, apart from the workload.
pub data Scene {
  viewport: Viewport,
  width: Size,
  height: Size,
  coloring: Coloring = :streams,
  spotlight: Spotlight = :everything,
}

pub data Picture { scene: Scene, pixels: List<u8> }

// The fewer the requests in view, the larger and brighter each is drawn. Once there's room, each
// also gets a tail that lasts until it completed.
table Crowding | pixels_each: Int | mark_size: Int | paper_weight: Int | has_tails: Bool {
  sparse       | 1500             | 5              | 4                 | true
  light        | 150              | 3              | 4                 | true
  busy         | 15               | 2              | 24                | false
  dense        | 3                | 1              | 24                | false
  packed       | 0                | 1              | 56                | false
}

const faint = 2
const normal = 16
const strong = 96

// `soonest_rewrites` says, for each request, how soon any of it was overwritten.
pub fn draw(partition: Partition, soonest_rewrites: [Band?], scene: Scene) -> Picture {
  in_view = partition.requests.count(request => scene.shows(request))
  crowding = Crowding.all.first_where(it => in_view * it.pixels_each <= scene.width * scene.height)
    else :packed

  var raster = Raster(scene.width, scene.height)
  for position, request in partition.requests {
    if not scene.shows(request) { continue }
    ink = scene.ink_for(request, partition.owners[position], soonest_rewrites[position])
    mark =
      scene.mark_for(request, max(crowding.mark_size, if ink.weight == strong { 2 } else { 1 }))
    raster.fill(mark, ink)
    if crowding.has_tails {
      tail = Rectangle { ..mark, left: mark.right, right: scene.column_at(request.in_flight().to) }
      raster.fill(tail, Ink { ..ink, weight: faint })
    }
  }

  Picture { scene, pixels: raster.pixels(Ink { color: inks.paper, weight: crowding.paper_weight }) }
}

fn Scene.shows(self, request: Request) -> Bool {
  Viewport { times, addresses } = @viewport
  F64(request.time) <= times.to
    and F64(request.in_flight().to) >= times.from
    and F64(request.address) < addresses.to
    and F64(request.blocks().to) > addresses.from
}

fn Scene.ink_for(self, request: Request, owner: Size?, rewritten: Band?) -> Ink {
  if not @spotlight.is_on(owner) { return Ink { color: inks.faded, weight: 2 * faint } }
  match (@coloring, owner, rewritten) {
    (:streams, some(stream), _) => Ink { color: inks.of_stream(stream), weight: strong }
    (:operations, _, _) => Ink { color: inks.of_operation(request.operation), weight: normal }
    (:rewrites, _, some(band)) => Ink { color: inks.of_band(band), weight: strong / 2 }
    else => Ink { color: inks.gray, weight: normal }
  }
}

// A request that's too small to see is widened about its middle, to `size` pixels each way.
fn Scene.mark_for(self, request: Request, size: Int) -> Rectangle {
  left = @column_at(request.time) - size / 2
  (top, bottom) = (@row_at(request.blocks().to), @row_at(request.address))
  lacking = max(size - (bottom - top), 0)
  Rectangle { left, right: left + size, top: top - lacking / 2, bottom: bottom + (lacking + 1) / 2 }
}

fn Scene.column_at(self, time: Int) -> Int { pixel_at(@viewport.times.share_at(F64(time)), @width) }

fn Scene.row_at(self, address: Int) -> Int {
  pixel_at(1.0 - @viewport.addresses.share_at(F64(address)), @height)
}

// What's far outside the picture is put just far enough outside that no mark reaches in.
fn pixel_at(share: F64, pixels: Size) -> Int {
  (share * F64(pixels)).floor().to_int_clamped(-100, pixels + 100)
}
