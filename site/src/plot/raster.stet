// Adds up rectangles of ink, and turns them into pixels.
//
// A rectangle changes only the cells at its four corners, and one pass of running totals fills them
// all in at the end. So a million rectangles take the same time however large they are.
import ./inks { Color }

// Where inks overlap, their colors are mixed by weight.
pub data Ink { color: Color, weight: Int }

// In pixels from the top left corner. The right and bottom edges aren't part of it.
pub data Rectangle { left: Int, top: Int, right: Int, bottom: Int }

data Cell { red: Int = 0, green: Int = 0, blue: Int = 0, weight: Int = 0 }

fn Cell.add(edit self, other: Cell, times: Int) {
  @red += other.red * times
  @green += other.green * times
  @blue += other.blue * times
  @weight += other.weight * times
}

fn Cell.of(color: Color) -> Cell {
  Cell { red: color.red, green: color.green, blue: color.blue, weight: 1 }
}

// The cells are kept column by column, since requests come in order of time.
pub type Raster { width: Size, height: Size, cells: List<Cell> }

pub fn Raster.new(width: Size, height: Size) -> Raster {
  Raster { width, height, cells: List.filled((width + 1) * (height + 1), Cell {}) }
}

pub fn Raster.fill(edit self, rectangle: Rectangle, ink: Ink) {
  (left, right) = (max(rectangle.left, 0), min(rectangle.right, @width))
  (top, bottom) = (max(rectangle.top, 0), min(rectangle.bottom, @height))
  if left >= right or top >= bottom { return }

  (cell, rows) = (Cell.of(ink.color), @height + 1)
  @cells[left * rows + top].add(cell, ink.weight)
  @cells[left * rows + bottom].add(cell, -ink.weight)
  @cells[right * rows + top].add(cell, -ink.weight)
  @cells[right * rows + bottom].add(cell, ink.weight)
}

// Red, green, blue and alpha for each pixel, row by row. The paper is mixed in as one more ink, so
// the heavier it is, the more requests it takes to brighten a pixel.
pub fn Raster.pixels(self, paper: Ink) -> List<u8> {
  require paper.weight > 0

  var pixels = List.filled(4 * @width * @height, u8(255))
  var row_totals = List.filled(@height, Cell {})
  for x in 0..@width {
    var total = Cell {}
    total.add(Cell.of(paper.color), paper.weight)
    for y in 0..@height {
      row_totals[y].add(@cells[x * (@height + 1) + y], 1)
      total.add(row_totals[y], 1)
      at = 4 * (y * @width + x)
      pixels[at] = u8(total.red / total.weight)
      pixels[at + 1] = u8(total.green / total.weight)
      pixels[at + 2] = u8(total.blue / total.weight)
    }
  }

  pixels
}
