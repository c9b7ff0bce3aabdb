type Edge = Int where -2 <= it <= 7

test "it agrees with mixing each pixel by itself" (
  marks: List<(Edge, Edge, Edge, Edge, Color, u8)>,
) {
  var raster = Raster(5, 4)
  for (left, top, right, bottom, color, weight) in marks {
    raster.fill(Rectangle { left, top, right, bottom }, Ink { color, weight })
  }

  var expected = List<u8>()
  for y in 0..4 {
    for x in 0..5 {
      here = marks.filter(mark => mark.0 <= x < mark.2 and mark.1 <= y < mark.3)
      weight = 3 + here.sum(mark => Int(mark.5))
      expected.push(u8((3 * 10 + here.sum(mark => Int(mark.4.red) * mark.5)) / weight))
      expected.push(u8((3 * 20 + here.sum(mark => Int(mark.4.green) * mark.5)) / weight))
      expected.push(u8((3 * 30 + here.sum(mark => Int(mark.4.blue) * mark.5)) / weight))
      expected.push(255)
    }
  }

  expect raster.pixels(Ink { color: Color { red: 10, green: 20, blue: 30 }, weight: 3 }) == expected
}
