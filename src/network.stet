// The heating network, as the engineer describes it in a JSON file.
import json { Json }
import printf
import unicode
import ./curve { Curve }
import ./units {
  Celsius, Coordinate, Delay, Difference, FlowSpeed, Meters, MetersPerSecond, PipeLength,
}
import ./weather { Climate, Place }

pub data Plant {
  x_m: Coordinate,
  y_m: Coordinate,
  floor_c: Celsius,
  ceiling_c: Celsius,
  ramp_c_per_hour: Difference,
} where floor_c <= ceiling_c, "floor_c is above ceiling_c"

pub type Name = Text where not it.is_blank(), "can't be blank"

pub data Substation {
  name: Name,
  x_m: Coordinate,
  y_m: Coordinate,
  pipe_m: PipeLength,
  flow_m_per_s: FlowSpeed,
  needs: Curve,
}

pub data Network { plant: Plant, substations: List<Substation>, climate: Climate = Climate {} }

Network is Json

pub type Problem = no_substations | repeated_name(Text)

Problem is Shown {
  fn text(self) -> LogLine {
    match self {
      :no_substations => "there are no substations"
      :repeated_name(name) => "two substations are named {name}"
    }
  }
}

// What a reader sees of a name, which is all that tells one substation from another. Case shows, so
// `unicode.name_key` would refuse too much.
fn as_seen(name: Str) -> Text {
  var visible = ""
  for c in name.chars {
    if not unicode.is_default_ignorable(c) { visible.push_char(c) }
  }

  printf.replace_control_chars(unicode.nfc(unicode.words(visible).join(" ")))
}

// Unknown fields are refused, so that a misspelled one isn't silently ignored.
pub fn parse(source: [u8]) -> Network {
  network = json.decode_strict<Network>(source)
  if network.substations.is_empty() { fail Problem.no_substations }

  var names = Set<Text>()
  for substation in network.substations {
    if not names.add(as_seen(substation.name)) { fail Problem.repeated_name(substation.name) }
  }

  network
}

// Whether water covers the pipe in so many minutes. A length and a speed needn't have the same
// number of decimal places, so each side is scaled by the other's.
spec fn Substation.is_reached_in(self, minutes: Int) -> Bool {
  @flow_m_per_s.units * 10.pow(Meters.places) * 60 * minutes
    >= @pipe_m.units * 10.pow(MetersPerSecond.places)
}

// The minutes that water takes to get here from the plant.
pub fn Substation.delay(self) -> Delay {
  claim @is_reached_in(result)
  claim not @is_reached_in(result - 1)

  @pipe_m.units.ceil_div(@flow_m_per_s.units * 60)
}

pub fn Network.place_of(self, substation: Substation) -> Place {
  // The weather is placed relative to the plant, with x running east and y north.
  claim identical(result.east, F64(substation.x_m - @plant.x_m))
  claim identical(result.north, F64(substation.y_m - @plant.y_m))

  Place { east: F64(substation.x_m - @plant.x_m), north: F64(substation.y_m - @plant.y_m) }
}
