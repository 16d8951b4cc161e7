import ./even_odd { encloses }

fn square(values: List<F64>) -> Grid {
  Grid { columns: values.size.isqrt(), rows: values.size.isqrt(), values }
}

test "a peak is outlined where the slope reaches the level" {
  loops = square([0.0, 0.0, 0.0, 0.0, 4.0, 0.0, 0.0, 0.0, 0.0]).outlines(3.0)
  expect loops.size == 1
  expect loops[0].map(spot => (spot.column, spot.row)).sorted_by(spot => spot)
    == [(0.75, 1.0), (1.0, 0.75), (1.0, 1.25), (1.25, 1.0)]
}

test "a level above the grid has no outline, and one below it has the grid's" {
  grid = square([1.0, 2.0, 3.0, 4.0])
  expect grid.outlines(5.0).is_empty()
  expect encloses(grid.outlines(0.0), Spot { column: 0.01, row: 0.99 })
  expect not encloses(grid.outlines(0.0), Spot { column: -0.01, row: 0.5 })
}

test "the outlines enclose just the nodes that reach the level" (is_high: [Bool; 36]) {
  loops = square(is_high.map(high => if high { 1.0 } else { 0.0 })).outlines(0.5)
  for at, high in is_high {
    // A node on the border is on its outline, so look a little toward the middle.
    spot = Spot { column: F64(at % 6) * 0.98 + 0.05, row: F64(at / 6) * 0.98 + 0.05 }
    expect encloses(loops, spot) == high
  }
}
