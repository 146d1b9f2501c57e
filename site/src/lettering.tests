// Finds the shapes of dark letters in a picture, so that a test can tell words apart in any font.
import ./home/geometry { Area, Side }
import ./png { Picture }

fn is_ink(picture: Picture, x: Int, y: Int) -> Bool { picture.color_at(x, y) >> 16 < 190 }

// The letters in a line of text, from the left. Those with no blank column between them are one.
pub fn marks_in(picture: Picture, line: Area) -> List<Area> {
  var marks = List<Area>()
  for x in line.left..line.right {
    column = Area { ..line, left: x, right: x + 1 }
    if not column.tiles().any(((_, y)) => is_ink(picture, x, y)) { continue }
    if marks.last()?.right == x { marks[marks.size - 1].right += 1 } else { marks.push(column) }
  }

  marks
}

// How many patches of paper a mark closes in, such as two for an 8.
pub fn holes_in(picture: Picture, mark: Area) -> Int {
  var paper = Set.of(mark.grown(1).tiles().filter(((x, y)) => not is_ink(picture, x, y)))
  var patches = 0
  for pixel in copy paper {
    if paper.has(pixel) { patches += 1 }
    var edge: List<(Int, Int)> = [pixel]
    while edge.pop() is some((x, y)) {
      if not paper.has((x, y)) { continue }
      paper.swap_remove((x, y))
      edge.extend(Side.all.map(side => (x + side.dx, y + side.dy)))
    }
  }

  // One patch is the paper around it.
  patches - 1
}
