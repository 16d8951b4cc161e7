// Traces the outlines of the regions where a grid's values reach a level, by marching squares.

// The values go row by row.
pub data Grid { columns: Size, rows: Size, values: List<F64> } where values.size == columns * rows

// A position in the grid, which may be between its nodes.
pub data Spot { column: F64, row: F64 }

data Node { column: Int, row: Int }

// An outline passes between these two neighbors.
data Crossing { inside: Node, outside: Node }

// All that's off the grid counts as outside, so that every outline closes.
fn Grid.at(self, node: Node) -> F64? {
  if 0 <= node.column < @columns and 0 <= node.row < @rows {
    @values[node.row * @columns + node.column]
  } else {
    none
  }
}

// Returns closed loops, which enclose the region when they're filled by the even-odd rule.
pub fn Grid.outlines(self, level: F64) -> List<List<Spot>> {
  var links = @links(level), loops = List<List<Spot>>()
  for start in links.keys() {
    var outline = List<Spot>(), crossing = start
    while links.swap_remove(crossing) is some(next) {
      outline.push(@spot_of(crossing, level))
      crossing = next
    }

    if not outline.is_empty() { loops.push(outline) }
  }

  loops
}

// Maps each crossing to the next one along its outline. Going clockwise around a square, each side
// that leaves the region is linked to the next side that enters it.
fn Grid.links(self, level: F64) -> Map<Crossing, Crossing> {
  var links = Map<Crossing, Crossing>()
  for row in -1..@rows {
    for column in -1..@columns {
      corners = [
        Node { column, row },
        Node { column: column + 1, row },
        Node { column: column + 1, row: row + 1 },
        Node { column, row: row + 1 },
      ]
      var is_inside = [false; 4]
      for at, node in corners { is_inside[at] = @at(node) is some(value) and value >= level }
      for side in 0..4 {
        if not is_inside[side] or is_inside[(side + 1) % 4] { continue }
        var back_in = side + 2
        while not is_inside[back_in % 4] { back_in += 1 }
        leaving = Crossing { inside: corners[side], outside: corners[(side + 1) % 4] }
        links[leaving] = Crossing {
          inside: corners[back_in % 4],
          outside: corners[(back_in - 1) % 4],
        }
      }
    }
  }

  links
}

fn Grid.spot_of(self, crossing: Crossing, level: F64) -> Spot {
  Crossing { inside, outside } = crossing
  high = @at(inside) else panic("an inside node is on the grid")
  share = if @at(outside) is some(low) { (high - level) / (high - low) } else { 0.0 }
  Spot {
    column: F64(inside.column) + share * F64(outside.column - inside.column),
    row: F64(inside.row) + share * F64(outside.row - inside.row),
  }
}
