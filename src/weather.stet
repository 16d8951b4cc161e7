// Invents outdoor temperatures. Each is the sum of the winter's mean, the day's warming and
// cooling, a cold snap that sweeps across the map, and local patches that slowly change shape.
import json { Json }
import math { tau }
import random
import extra/perlin
import ./units { Celsius, Degrees, Meters }

type Mean = Degrees where -100 <= it <= 100
type Amount = Degrees where 0 <= it <= 100
type PatchSize = Meters where 1 <= it <= 100_000_000

pub data Climate is Json {
  mean_c: Mean = -2,
  daily_swing_c: Amount = 2.5,  // how far the afternoon is above the mean, and the night below
  snap_depth_c: Amount = 18,    // how far the deepest snap takes the temperature down
  local_spread_c: Amount = 4,   // how far a patch can be from its surroundings
  patch_m: PatchSize = 12_000,
}

pub fn Climate.coldest(self) -> Degrees {
  @mean_c - @daily_swing_c - @snap_depth_c - @local_spread_c
}

pub fn Climate.warmest(self) -> Degrees { @mean_c + @daily_swing_c + @local_spread_c }

// In meters from the plant.
pub data Place { east: F64, north: F64 }

pub type Weather {
  pub readonly climate: Climate,
  pub readonly seed: u64,
  patches: perlin.Noise,
  front_heading: F64,  // the direction in which snaps travel, in radians
}

const warmest_hour = 15
const hours_between_snaps = 120.0
const front_meters_per_hour = 8000.0
const patch_life_hours = 24.0
const quickest_fall_hours = 14.0

// The width of the narrowest thing in the weather, which is a patch or the front of a snap.
pub fn Climate.detail_meters(self) -> F64 {
  front = quickest_fall_hours * front_meters_per_hour
  if @local_spread_c > 0 { min(F64(@patch_m), front) } else { front }
}

pub fn Weather.new(climate: Climate, seed: u64) -> Weather {
  claim result.climate == climate and result.seed == seed

  var rng = random.new(seed)
  patches = perlin.Noise {
    grid_spacing: F64(climate.patch_m),
    seed: rng.next(),
    octaves: 2,
    gain: 0.3,
  }

  Weather { climate, seed, patches, front_heading: tau * rng.float() }
}

// Hour 0 begins at midnight. The answer depends on nothing but the arguments, so a longer trial, or
// one with another substation, has the same weather.
pub fn Weather.outdoor(self, place: Place, hour: Int) -> Celsius {
  daily = (tau * F64((hour - warmest_hour).floor_mod(24)) / 24.0).cos()

  downwind = place.east * @front_heading.cos() + place.north * @front_heading.sin()
  snap = @snap_strength(F64(hour) - downwind / front_meters_per_hour)

  // Time is the noise's third axis.
  elapsed = F64(hour) / patch_life_hours * @patches.grid_spacing
  local = @patches.sample_3d(place.east, place.north, elapsed)

  total = F64(@climate.mean_c)
    + F64(@climate.daily_swing_c) * daily
    - F64(@climate.snap_depth_c) * snap
    + F64(@climate.local_spread_c) * local
  Degrees.from_float(total, :half_even) else panic("each term is finite and bounded")
}

// From 0 between snaps to 1 at the bottom of the deepest. There's one snap in each period, and it's
// over before the period ends, so the periods join smoothly.
fn Weather.snap_strength(self, hour: F64) -> F64 {
  period = (hour / hours_between_snaps).floor()
  index = period.to_int() else panic("hours and places are bounded")
  var rng = random.stream(@seed, index)

  // The first snap comes early, so that even a one-day trial meets it.
  start = draw(edit rng, 0.0, if index == 0 { 6.0 } else { 24.0 })
  fall = draw(edit rng, quickest_fall_hours, 20.0)
  hold = draw(edit rng, 8.0, 36.0)
  thaw = draw(edit rng, 20.0, 36.0)
  depth = draw(edit rng, 0.7, 1.0)

  age = hour - period * hours_between_snaps - start
  depth * (ease(age / fall) - ease((age - fall - hold) / thaw))
}

fn draw(edit rng: random.Rng, low: F64, high: F64) -> F64 { low + (high - low) * rng.float() }

// Rises from 0 to 1 as `progress` does, with no corner at either end.
fn ease(progress: F64) -> F64 {
  t = progress.clamp(0.0, 1.0)
  t * t * (3.0 - 2.0 * t)
}
