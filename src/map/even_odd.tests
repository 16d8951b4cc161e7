// How a viewer fills a path, for the tests of contours and of the bands that they outline.
import ./contours { Spot }

// The even-odd rule: a ray from a spot that's inside crosses an odd number of edges.
pub fn encloses(loops: [List<Spot>], spot: Spot) -> Bool {
  var is_inside = false
  for outline in loops {
    for at, a in outline {
      b = outline[(at + 1) % outline.size]
      if (a.row > spot.row) == (b.row > spot.row) { continue }
      column = a.column + (spot.row - a.row) / (b.row - a.row) * (b.column - a.column)
      if column > spot.column { is_inside = not is_inside }
    }
  }

  is_inside
}
