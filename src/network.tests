import json

const plant = `{"x_m":0,"y_m":0,"floor_c":70,"ceiling_c":110,"ramp_c_per_hour":2.5}`
const points = `[{"outdoor_c":-18,"supply_c":105},{"outdoor_c":12,"supply_c":70}]`
const mill = `
  {"name":"Mill","x_m":10,"y_m":-20.5,"pipe_m":900,"flow_m_per_s":1.5,
   "needs":[{"outdoor_c":-18,"supply_c":105},{"outdoor_c":12,"supply_c":70}]}
  `

fn file_with(substations: Str) -> Text { "\{\"plant\":{plant},\"substations\":[{substations}]}" }

fn delay_of(pipe_m: PipeLength, flow_m_per_s: FlowSpeed) -> Int {
  Substation { ..parse(file_with(mill)).substations[0], pipe_m, flow_m_per_s }.delay()
}

test "a delay is rounded up to whole minutes" {
  expect delay_of(0, 1) == 0
  expect delay_of(0.001, 1000) == 1
  expect delay_of(900, 1.5) == 10
  expect delay_of(900.001, 1.5) == 11
  expect delay_of(1_000_000, 0.001) == 16_666_667
}

test "a delay of exactly three minutes isn't rounded up, as it would be with floats" {
  expect delay_of(126, 0.7) == 3
}

test "a network is read" {
  network = parse(file_with(mill))
  expect network.plant.ramp_c_per_hour == 2.5
  expect network.substations[0].name == "Mill" and network.substations[0].y_m == -20.5
}

test "a network needs substations, each with its own name" {
  expect parse(file_with("")) fails Problem.no_substations
  expect parse(file_with("{mill},{mill}")) fails Problem.repeated_name("Mill")
}

test "an impossible value is refused, and named" {
  (good, bad, expected_path) = each(
    ("1.5", "0", "substations[0].flow_m_per_s"),
    ("900", "-1", "substations[0].pipe_m"),
    ("Mill", " ", "substations[0].name"),
    ("2.5", "-2.5", "plant.ramp_c_per_hour"),
    ("110", "69.99", "plant"),
    (points, "[]", "substations[0].needs"),
    ("-18", "12", "substations[0].needs"),
    ("-18", "13", "substations[0].needs"),
    ("pipe_m", "pipe_km", "substations[0].pipe_km"),
  )
  var path = ""
  _ = parse(file_with(mill).replace(good, bad)) catch json.Error(e) { path = e.path }
  expect path == expected_path
}
