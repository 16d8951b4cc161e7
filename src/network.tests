import json

const plant = `{"x_m":0,"y_m":0,"floor_c":70,"ceiling_c":110,"ramp_c_per_hour":2.5}`
const points = `[{"outdoor_c":-18,"supply_c":105},{"outdoor_c":12,"supply_c":70}]`
const mill = `
  {"name":"Mill","x_m":10,"y_m":-20.5,"pipe_m":900,"flow_m_per_s":1.5,
   "needs":[{"outdoor_c":-18,"supply_c":105},{"outdoor_c":12,"supply_c":70}]}
  `

fn file_with(substations: Str) -> Text { "\{\"plant\":{plant},\"substations\":[{substations}]}" }

fn delay_of(pipe_m: PipeLength, flow_m_per_s: FlowSpeed) -> Int {
  Substation { ..parse(file_with(mill)).substations[0], pipe_m, flow_m_per_s }.delay()
}

test "a delay is rounded up to whole minutes" {
  expect delay_of(0, 1) == 0
  expect delay_of(0.001, 1000) == 1
  expect delay_of(900, 1.5) == 10
  expect delay_of(900.001, 1.5) == 11
  expect delay_of(1_000_000, 0.001) == 16_666_667
}

test "a delay of exactly three minutes isn't rounded up, as it would be with floats" {
  expect delay_of(126, 0.7) == 3
}

test "a network is read" {
  network = parse(file_with(mill))
  expect network.plant.ramp_c_per_hour == 2.5
  expect network.substations[0].name == "Mill" and network.substations[0].y_m == -20.5
}

test "a network needs substations, each with its own name" {
  expect parse(file_with("")) fails Problem.no_substations
  expect parse(file_with("{mill},{mill}")) fails Problem.repeated_name("Mill")
}

test "a space after a name doesn't make it another name" {
  expect parse(file_with("{mill},{mill.replace("Mill", "Mill ")}")) fails Problem.repeated_name(_)
}

// Each pair is a spelling, and what a reader sees of it on a map.
const letters: List<(Text, Text)> = [("é", "é"), ("e\u{301}", "é"), ("e", "e"), ("E", "E")]

const gaps: List<(Text, Text)> = [
  (" ", " "),
  ("  ", " "),
  ("\u{a0}", " "),
  ("\t", " "),
  ("", ""),
  ("\u{ad}", ""),
  ("\u{1}", "\u{fffd}"),
  ("\u{2}", "\u{fffd}"),
]

fn mill_named(name: Str) -> Text { mill.replace(`"Mill"`, json.encode(Text(name))) }

test "two names are refused exactly when a reader couldn't tell them apart" {
  padding = each("", " ", "\u{feff}")
  names = letters.flat_map(((letter, letter_seen)) => {
    gaps.map(((gap, gap_seen)) => ("Caf{letter}{gap}Row", "Caf{letter_seen}{gap_seen}Row"))
  })

  for (one, one_seen) in names {
    for (other, other_seen) in names {
      source = file_with("{mill_named(one)},{mill_named(padding + other + padding)}")
      if one_seen == other_seen {
        expect parse(source) fails Problem.repeated_name(_)
      } else {
        expect parse(source).substations[0].name == one
      }
    }
  }
}

test "an impossible value is refused, and named" {
  (good, bad, expected_path) = each(
    ("1.5", "0", "substations[0].flow_m_per_s"),
    ("900", "-1", "substations[0].pipe_m"),
    ("Mill", " ", "substations[0].name"),
    ("2.5", "-2.5", "plant.ramp_c_per_hour"),
    ("110", "69.99", "plant"),
    (points, "[]", "substations[0].needs"),
    ("-18", "12", "substations[0].needs"),
    ("-18", "13", "substations[0].needs"),
    ("pipe_m", "pipe_km", "substations[0].pipe_km"),
  )
  var path = ""
  _ = parse(file_with(mill).replace(good, bad)) catch json.Error(e) { path = e.path }
  expect path == expected_path
}

test "the end of each range is accepted, and the next value is refused" {
  (field, usual, last, past) = each(
    ("x_m", "10", "100000000", "100000000.001"),
    ("y_m", "-20.5", "-100000000", "-100000000.001"),
    ("pipe_m", "900", "1000000", "1000000.001"),
    ("flow_m_per_s", "1.5", "1000", "1000.001"),
    ("flow_m_per_s", "1.5", "0.001", "0.0009"),
    ("ceiling_c", "110", "1000", "1000.01"),
    ("floor_c", "70", "-1000", "-1000.01"),
    ("floor_c", "70", "110", "110.01"),
    ("supply_c", "105", "105.01", "105.001"),
  )
  setting = "\"{field}\":"
  expect parse(file_with(mill).replace(setting + usual, setting + last)) != parse(file_with(mill))
  expect parse(file_with(mill).replace(setting + usual, setting + past)) fails json.Error { .. }
}

test "a climate is read, and what it leaves out has the default that README.md gives" {
  source = file_with(mill).replace(`"plant"`, `"climate":{"mean_c":-7},"plant"`)
  defaults = Climate {
    mean_c: -2,
    daily_swing_c: 2.5,
    snap_depth_c: 18,
    local_spread_c: 4,
    patch_m: 12_000,
  }

  expect parse(file_with(mill)).climate == defaults
  expect parse(source).climate == Climate { ..defaults, mean_c: -7 }
}

test "each field of a climate is read by the name that README.md gives" {
  climate = `{"mean_c":1,"daily_swing_c":2,"snap_depth_c":3,"local_spread_c":5,"patch_m":6}`
  expect parse(file_with(mill).replace(`"plant"`, "\"climate\":{climate},\"plant\"")).climate
    == Climate { mean_c: 1, daily_swing_c: 2, snap_depth_c: 3, local_spread_c: 5, patch_m: 6 }
}
