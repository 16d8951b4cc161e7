import /src/samples { village }

test "the grid covers the map" {
  expect pixel_of(Spot { column: F64(columns - 1), row: F64(rows - 1) })
    == Pixel { x: map_area.right(), y: map_area.bottom() }
}

test "the bands cover any climate" (climate: Climate) {
  bands = Bands.of(climate)
  expect 1 <= bands.count <= most_bands
  expect F64(bands.level(0)) <= F64(climate.coldest())
  expect F64(bands.level(bands.count)) >= F64(climate.warmest())
}

test "weather that's the same everywhere is one band" {
  still = Climate { mean_c: -5, daily_swing_c: 0, snap_depth_c: 0, local_spread_c: 0 }
  svg = draw(Weather(still, 1), Frame.around(village()), 0)
  expect svg.text().count("<path") == 1 and svg.text().contains("784 632")
}

test "the coldest and the warmest hour both have their own color" {
  swinging = Climate { mean_c: 0, daily_swing_c: 5, snap_depth_c: 0, local_spread_c: 0 }
  (hour, band) = each((3, 0), (15, 9))
  svg = draw(Weather(swinging, 1), Frame.around(village()), hour)
  expect svg.text().count("<path") == 1 and svg.text().contains("{Bands.of(swinging).color(band)}")
}
