// A heating curve: the supply temperature that a substation needs at each outdoor temperature.
import json { Json }
import ./units { Celsius, Degrees }

pub data Point is Json { outdoor_c: Celsius, supply_c: Celsius }

// The points go from the coldest weather to the warmest.
pub type Curve = List<Point>
  where not it.is_empty(), "needs at least one point",
    every i in 1..it.size { it[i - 1].outdoor_c < it[i].outdoor_c },
    "must go from the coldest outdoor_c to the warmest, with no repeats"

// Whether a supply of so many hundredths is on or above the line between two points.
spec fn reaches_line(colder: Point, warmer: Point, outdoor: Celsius, hundredths: Int) -> Bool {
  hundredths * (warmer.outdoor_c.units - colder.outdoor_c.units)
    >= colder.supply_c.units * (warmer.outdoor_c.units - outdoor.units)
      + warmer.supply_c.units * (outdoor.units - colder.outdoor_c.units)
}

// Follows a straight line between points, and stays level past either end.
pub fn need_at(curve: Curve, outdoor: Celsius) -> Celsius {
  claim if outdoor <= curve[0].outdoor_c { result == curve[0].supply_c }
  claim if outdoor > curve[curve.size - 1].outdoor_c { result == curve[curve.size - 1].supply_c }
  claim every at in 1..curve.size {
    if curve[at - 1].outdoor_c < outdoor <= curve[at].outdoor_c {
      reaches_line(curve[at - 1], curve[at], outdoor, result.units)
        and not reaches_line(curve[at - 1], curve[at], outdoor, result.units - 1)
    }
  }

  next =
    curve.find_where(point => outdoor <= point.outdoor_c) else return curve[curve.size - 1].supply_c

  if next == 0 { return curve[0].supply_c }

  interpolate(curve[next - 1], curve[next], outdoor)
}

// This rounds up to a hundredth of a degree. Settings are whole hundredths, so one is below the
// rounded need exactly when it's below the exact need.
fn interpolate(colder: Point, warmer: Point, outdoor: Celsius) -> Celsius {
  require colder.outdoor_c < outdoor <= warmer.outdoor_c
  claim reaches_line(colder, warmer, outdoor, result.units)
  claim not reaches_line(colder, warmer, outdoor, result.units - 1)

  span = warmer.outdoor_c.units - colder.outdoor_c.units
  along = outdoor.units - colder.outdoor_c.units
  rise = warmer.supply_c.units - colder.supply_c.units
  colder.supply_c + Degrees.units((rise * along).ceil_div(span))
}
