import ../rules/search
import ../rules/streams { Rule }
import ./inks { Color }
import ./viewport { Extent }

// A stream of three writes, and one random read. A pixel is one nanosecond by one block.
const trace: List<Request> = [
  Request { time: 10, address: 0, length: 10, latency: 20 },
  Request { time: 40, address: 10, length: 10 },
  Request { time: 60, address: 80, length: 1, operation: :read },
  Request { time: 80, address: 20, length: 10 },
]

const scene = Scene {
  viewport: Viewport {
    times: Extent { from: 0.0, to: 200.0 },
    addresses: Extent { from: 0.0, to: 100.0 },
  },
  width: 200,
  height: 100,
}

fn color_at(shown: Scene, time: Int, address: Int) -> Color {
  picture = draw(search.untangle(trace, Rule { min_steps: 2 }), [:tenths, none, none, none], shown)
  at = 4 * ((99 - address) * 200 + time)
  Color { red: picture.pixels[at], green: picture.pixels[at + 1], blue: picture.pixels[at + 2] }
}

fn on_paper(color: Color, weight: Int) -> Color {
  Color {
    red: u8((weight * color.red + 4 * 0x0a) / (weight + 4)),
    green: u8((weight * color.green + 4 * 0x0e) / (weight + 4)),
    blue: u8((weight * color.blue + 4 * 0x16) / (weight + 4)),
  }
}

test "a request covers just its own blocks, in its stream's color" {
  expect color_at(scene, 40, each(10, 19)) == on_paper(inks.of_stream(0), strong)
  expect color_at(scene, 40, each(9, 20)) == inks.paper
  expect color_at(scene, 60, 80) == on_paper(inks.gray, normal)
}

test "a tail lasts until the request completed" {
  expect color_at(scene, 29, 5) == on_paper(inks.of_stream(0), faint)
  expect color_at(scene, 30, 5) == inks.paper
}

test "each coloring has its own inks" {
  expect color_at(Scene { ..scene, coloring: :plain }, 10, 5) == on_paper(inks.gray, normal)
  by_operation = Scene { ..scene, coloring: :operations }
  expect color_at(by_operation, 10, 5) == on_paper(inks.of_operation(:write), normal)
  expect color_at(by_operation, 60, 80) == on_paper(inks.of_operation(:read), normal)
  by_rewrite = Scene { ..scene, coloring: :rewrites }
  expect color_at(by_rewrite, 10, 5) == on_paper(inks.of_band(:tenths), strong / 2)
  expect color_at(by_rewrite, 40, 15) == on_paper(inks.gray, normal)
}

test "whatever is out of the spotlight is faded" {
  faded = on_paper(inks.faded, 2 * faint)
  on_stream = Scene { ..scene, spotlight: each(Spotlight.all_streams, Spotlight.stream(0)) }
  expect color_at(on_stream, 60, 80) == faded and color_at(on_stream, 10, 5) != faded
  on_random = Scene { ..scene, spotlight: :random }
  expect color_at(on_random, 10, 5) == faded and color_at(on_random, 60, 80) != faded
  expect color_at(Scene { ..scene, spotlight: :stream(1) }, 10, 5) == faded
}
