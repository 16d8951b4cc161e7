// A heating curve: the supply temperature that a substation needs at each outdoor temperature.
import json { Json }
import ./units { Celsius, Degrees }

pub data Point is Json { outdoor_c: Celsius, supply_c: Celsius }

// The points go from the coldest weather to the warmest.
pub type Curve = List<Point>
  where not it.is_empty(), "needs at least one point",
    every i in 1..it.size { it[i - 1].outdoor_c < it[i].outdoor_c },
    "must go from the coldest outdoor_c to the warmest, with no repeats"

// Follows a straight line between points, and stays level past either end.
pub fn need_at(curve: Curve, outdoor: Celsius) -> Celsius {
  var colder = curve[0]
  if outdoor <= colder.outdoor_c { return colder.supply_c }

  for warmer in curve {
    if outdoor <= warmer.outdoor_c { return interpolate(colder, warmer, outdoor) }
    colder = warmer
  }

  colder.supply_c
}

// This rounds up to a hundredth of a degree. Settings are whole hundredths, so one is below the
// rounded need exactly when it's below the exact need.
fn interpolate(colder: Point, warmer: Point, outdoor: Celsius) -> Celsius {
  require colder.outdoor_c < outdoor <= warmer.outdoor_c

  span = warmer.outdoor_c.units - colder.outdoor_c.units
  along = outdoor.units - colder.outdoor_c.units
  rise = warmer.supply_c.units - colder.supply_c.units
  colder.supply_c + Degrees.units((rise * along).ceil_div(span))
}
