import /src/samples { still_climate, village }
import /src/trial { Trial }
import /src/units { Degrees, Meters }
import /src/weather { Place }
import ./even_odd { encloses }
import ./page
import ./read_back { Layer, layers_of }

test "the grid covers the map" {
  cell = each(cell_sizes)
  grid = sample(Weather(Climate {}, 1), Frame.around(village()), 0, cell)
  expect pixel_of(Spot { column: F64(grid.columns - 1), row: F64(grid.rows - 1) }, cell)
    == Pixel { x: map_area.right(), y: map_area.bottom() }
}

test "the bands cover any climate" (climate: Climate) {
  bands = Bands.of(climate)
  expect 1 <= bands.count <= most_bands
  expect F64(bands.level(0)) <= F64(climate.coldest())
  expect F64(bands.level(bands.count)) >= F64(climate.warmest())
}

test "weather that's the same everywhere is one band" {
  svg = draw(Weather(still_climate(-5), 1), Frame.around(village()), 0)
  expect svg.text().count("<path") == 1 and svg.text().contains("784 632")
}

test "the coldest and the warmest hour both have their own color" {
  swinging = still_climate(0, daily_swing_c: 5)
  (hour, band) = each((3, 0), (15, 9))
  svg = draw(Weather(swinging, 1), Frame.around(village()), hour)
  expect svg.text().count("<path") == 1 and svg.text().contains("{Bands.of(swinging).color(band)}")
}

// The band whose color a reader sees here, which is the last to be painted.
fn band_seen(layers: [Layer], bands: Bands, at: Pixel) -> Int {
  spot = Spot { column: at.x, row: at.y }
  top = layers.last_where(layer => encloses(layer.outlines, spot)) else panic("no pixel is bare")
  (List.filled_by(bands.count, band => "{bands.color(band)}").find(top.fill))
    else panic("a band's color")
}

// These cover the village's map, and fall between the nodes of its grid.
fn probes() -> List<Place> {
  List.filled_by(20 * 15, at => {
    Place { east: -3100.0 + 263.0 * F64(at % 20), north: -350.0 + 263.0 * F64(at / 20) }
  })
}

const patchy = Climate { local_spread_c: 8, patch_m: 6000 }

// An outline is straight from one side of a cell to the next, so it's a little off the true level.
const blur = 0.1

test "each place is painted in the color of its own temperature" (seed: u64, hour: u16) {
  weather = Weather(patchy, seed)
  frame = Frame.around(village())
  bands = Bands.of(patchy)
  layers = layers_of(draw(weather, frame, hour).text())
  for place in probes() {
    band = band_seen(layers, bands, frame.pixel_of(place))
    outdoor = F64(weather.outdoor(place, hour))
    expect F64(bands.level(band)) - blur <= outdoor <= F64(bands.level(band + 1)) + blur
  }
}

test "patches 600 m apart are painted in the colors of their own temperatures" {
  weather = Weather(Climate { patch_m: 600 }, 7)
  frame = Frame.around(village())
  bands = Bands.of(weather.climate)
  layers = layers_of(draw(weather, frame, 23).text())
  for place in probes() {
    band = band_seen(layers, bands, frame.pixel_of(place))
    outdoor = F64(weather.outdoor(place, 23))
    expect F64(bands.level(band)) - 0.2 <= outdoor <= F64(bands.level(band + 1)) + 0.2
  }
}

type Spread = Int where 1 <= it <= 10
type Depth = Int where 1 <= it <= 40
type HourOfDay = Int where 0 <= it <= 23

test "at any scale, the colors are right, or else the map says that they're rough" (
  spread: Spread,
  depth: Depth,
  seed: u64,
  hour: HourOfDay,
) {
  set_time_limit(120s)

  // A network 4.4 km from north to south is drawn at 10 m to a pixel.
  (length, patch, can_be_drawn) = each(
    (4400, 2400, true),
    (4400, 1200, true),
    (4400, 600, true),
    (4400, 300, false),
    (80_000, 12_000, true),
    (200_000, 12_000, false),
    (800_000, 100_000_000, true),
    (5_000_000, 100_000_000, false),
  )
  var network = village()
  (network.substations[0].y_m, network.substations[1].y_m) = (0, Meters(length))
  network.climate = Climate {
    snap_depth_c: Degrees(depth),
    local_spread_c: Degrees(spread),
    patch_m: Meters(patch),
  }

  trial = Trial(network, 1, seed)
  svg = page.draw(trial, page.Layout.of(trial), hour)
  expect svg.contains("colors are rough") == not can_be_drawn
  if not can_be_drawn { return }

  (frame, bands, layers) = (Frame.around(network), Bands.of(network.climate), layers_of(svg))
  slack = F64(spread) / 10.0 + F64(depth) / 100.0
  for at in 0..100 {
    pixel = Pixel { x: 31.0 + 81.7 * F64(at % 10), y: 79.0 + 60.3 * F64(at / 10) }
    band = band_seen(layers, bands, pixel)
    outdoor = F64(trial.weather.outdoor(frame.place_of(pixel), hour))
    expect F64(bands.level(band)) - slack <= outdoor <= F64(bands.level(band + 1)) + slack
  }
}

test "a cold patch shows in a colder color than a warm one" {
  weather = Weather(patchy, 7)
  frame = Frame.around(village())
  layers = layers_of(draw(weather, frame, 23).text())
  seen = probes()
    .sorted_by(place => weather.outdoor(place, 23))
    .map(place => { band_seen(layers, Bands.of(patchy), frame.pixel_of(place)) })

  expect seen[0] == seen.min() and seen[seen.size - 1] == seen.max()
  expect Set.of(seen).size >= 4
}

test "no two bands share a color" {
  for count in 1..=most_bands {
    bands = Bands { coldest: 0, step: 1, count }
    expect Set.of(List.filled_by(count, band => "{bands.color(band)}")).size == count
  }
}
