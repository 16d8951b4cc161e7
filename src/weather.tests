import ./units { Coordinate }

const plant = Place { east: 0.0, north: 0.0 }

fn place_at(east: i16, north: i16) -> Place { Place { east: F64(east), north: F64(north) } }

fn first_days(weather: Weather, days: Int) -> List<Celsius> {
  List.filled_by(days * 24, hour => weather.outdoor(plant, hour))
}

test "a seed repeats its weather, and the next seed doesn't" (seed: u64) {
  days = first_days(Weather(Climate {}, seed), 2)
  expect first_days(Weather(Climate {}, seed), 2) == days
  expect first_days(Weather(Climate {}, seed +% 1), 2) != days
}

test "any weather stays within its climate" (
  climate: Climate,
  seed: u64,
  east: Coordinate,
  north: Coordinate,
  hour: u32,
) {
  outdoor = Weather(climate, seed).outdoor(Place { east: F64(east), north: F64(north) }, hour)
  expect climate.coldest() <= outdoor <= climate.warmest()
}

// A snap falls by at most 18 * 1.5 / 14 degrees an hour, and the day by 2.5 * tau / 24. The
// steepest patch in 8 million samples changed by 1.21. All three can come at once.
test "each hour is close to the last" (seed: u64, east: i16, north: i16) {
  (climate, limit) = each(
    (Climate { daily_swing_c: 0, local_spread_c: 0 }, 1.95),
    (Climate { snap_depth_c: 0, local_spread_c: 0 }, 0.67),
    (Climate { snap_depth_c: 0, daily_swing_c: 0 }, 1.3),
    (Climate {}, 3.9),
  )
  weather = Weather(climate, seed)
  place = place_at(east, north)
  for hour in 0..400 {
    expect F64((weather.outdoor(place, hour + 1) - weather.outdoor(place, hour)).abs()) <= limit
  }
}

test "places 100 m apart are within 0.3 degrees" (seed: u64, east: i16, north: i16, hour: u16) {
  weather = Weather(Climate {}, seed)
  here = place_at(east, north)
  there = Place { east: here.east + 60.0, north: here.north + 80.0 }
  expect (weather.outdoor(here, hour) - weather.outdoor(there, hour)).abs() <= 0.3
}

// The mean difference from the plant's temperature over 100 days, with no snaps to add to it.
fn mean_difference(meters: F64) -> F64 {
  weather = Weather(Climate { snap_depth_c: 0 }, 1)
  there = Place { east: meters * 0.6, north: meters * 0.8 }
  var total = 0.0
  for hour in 0..2400 {
    total += F64((weather.outdoor(plant, hour) - weather.outdoor(there, hour)).abs())
  }

  total / 2400.0
}

test "near places have more alike weather than far ones" {
  expect mean_difference(200.0) * 3.0 < mean_difference(1000.0)
  expect mean_difference(1000.0) * 2.0 < mean_difference(8000.0)
  expect mean_difference(8000.0) > 0.5
}

test "the first day meets a snap, and every five days have a snap and a thaw" (seed: u64) {
  only_snaps = Climate { mean_c: 0, daily_swing_c: 0, snap_depth_c: 10, local_spread_c: 0 }
  hours = first_days(Weather(only_snaps, seed), 20)
  expect hours[23] < -6
  for period in hours.chunks(120) {
    expect period.any(outdoor => outdoor <= -7) and period[119] == 0
  }
}

test "a snap crosses the map at 8 km/h, on a straight front" (seed: u64) {
  weather = Weather(Climate { daily_swing_c: 0, local_spread_c: 0 }, seed)
  (east, north) = (weather.front_heading.cos(), weather.front_heading.sin())
  ahead = Place { east: 24_000.0 * east, north: 24_000.0 * north }
  beside = Place { east: -24_000.0 * north, north: 24_000.0 * east }
  for hour, outdoor in first_days(weather, 6) {
    expect (weather.outdoor(ahead, hour + 3) - outdoor).abs() <= 0.01
    expect (weather.outdoor(beside, hour) - outdoor).abs() <= 0.01
  }
}

test "the seed chooses the patches, the snaps and their heading" (seed: u64) {
  climate = each(Climate { snap_depth_c: 0 }, Climate { local_spread_c: 0 })
  (one, other) = (Weather(climate, seed), Weather(climate, seed +% 1))
  expect first_days(one, 3) != first_days(other, 3)
  expect one.front_heading != other.front_heading
}

test "patches change from day to day, and each snap is unlike the last" (seed: u64) {
  climate = each(Climate { snap_depth_c: 0 }, Climate { local_spread_c: 0 })
  hours = first_days(Weather(climate, seed), 15)
  expect hours[120..240] != hours[240..]
}

test "afternoons are warmer than nights" {
  hours = first_days(Weather(Climate { snap_depth_c: 0, local_spread_c: 0 }, 1), 1)
  expect hours[3] == -4.5 and hours[15] == 0.5
}
