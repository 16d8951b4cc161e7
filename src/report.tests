import ./margin { Margin }
import ./network { Network }
import ./samples { OptionsSketch, Sketch, network_of, still_climate, village }
import ./trial { Options }
import ./weather { Climate, Place, Weather }

// The same weather everywhere and every day: 2 degrees below the mean at 03:00, and 2 above it at
// 15:00.
fn still_trial(mean_c: i8, options: Options = Options {}) -> Trial {
  climate = still_climate(Degrees(mean_c), daily_swing_c: 2)
  Trial(Network { ..village(), climate }, 2, 1, options)
}

// Farm is short at 01:00 and 05:00 by 0.32, at 02:00 and 04:00 by 0.64, and at 03:00 by 0.75.
test "the table adds up each substation's shortfalls" {
  expect shortfall_table(still_trial(-10)).lines() == [
    "Substation  Delay (min)  Hours short  Degree-hours  Worst (°C)  Worst hour",
    "Mill                 10            0          0.00        0.00  -",
    "Farm                150           10          5.34        0.75  day 1 03:00",
  ]
}

test "a forecast or a start adds the causes and the means, even if it changes nothing" {
  options = each(Options { forecast: 240 }, Options { start: 100 })
  expect shortfall_table(still_trial(-10, options)).lines() == [
    "Substation  Delay (min)  Hours short  Degree-hours  By ceiling  By start  By forecast  Worst (°C)  Worst hour",
    "Mill                 10            0          0.00        0.00      0.00         0.00        0.00  -",
    "Farm                150           10          5.34        5.34      0.00         0.00        0.75  day 1 03:00",
    "",
    "Mean setting: 97.46 °C (best case 97.46 °C)",
  ]
}

test "a mean leaves out the hours before the trial, and its halves go to the warmer" {
  expect mean_setting(Schedule { lead_hours: 1, settings: [0, 80, 80.01] }) == 80.01
  expect mean_setting(Schedule { lead_hours: 0, settings: [80, 80, 80.01] }) == 80
  expect mean_setting(Schedule { lead_hours: 0, settings: [-5, -5.01] }) == -5
  expect mean_setting(Schedule { lead_hours: 0, settings: [-5, -5.01, -5.01] }) == -5.01
}

// The figures in the table's last line.
fn printed_means(trial: Trial) -> List<F64> {
  (_, some(means)) = shortfall_table(trial).cut_text("Mean setting:") else panic("it has options")
  means.words().filter_map(word => word.to_float())
}

test "the first two means differ by what the margin adds, whatever the other options" (
  sketches: [Sketch; 3],
  seed: u64,
  asked: OptionsSketch,
  margin: Margin,
) {
  hedged = Trial(network_of(sketches), 1, seed, asked.options(margin))
  unhedged = Trial(network_of(sketches), 1, seed, asked.options())
  best = Trial(network_of(sketches), 1, seed)
  means = printed_means(hedged)
  expect means == [hedged, unhedged, best].map(run => F64(mean_setting(run.schedule)))

  // A margin never seems to save heat.
  expect means[0] >= means[1]
}

// In hundredths of a degree. Only a need above the ceiling goes unmet, so this has no schedule.
fn model_shortfalls(sketch: Sketch, seed: u64) -> List<Int> {
  weather = Weather(Climate {}, seed)
  place = Place { east: F64(sketch.x_m) - 700.0, north: F64(sketch.y_m) + 1900.0 }
  List.filled_by(48, hour => {
    below_warm_end = 1000 - weather.outdoor(place, hour).units.clamp(sketch.cold_end * 100, 1000)
    need = 6500 + (below_warm_end * (sketch.cold_supply - 65)).ceil_div(10 - sketch.cold_end)
    max(need - 10_000, 0)
  })
}

test "each printed row matches a plain model" (sketches: [Sketch; 3], seed: u64) {
  rows = shortfall_table(Trial(network_of(sketches), 2, seed)).lines()
  expect rows.size == 4
  for at, sketch in sketches {
    shortfalls = model_shortfalls(sketch, seed)
    worst = shortfalls.max() else panic("a trial has hours")
    hour = shortfalls.find(worst) else panic("it's one of them")
    expect rows[at + 1].words().list().join(" ")
      == [
        "S{at}",
        "{Int(sketch.pipe_m).ceil_div(60)}",
        "{shortfalls.count(shortfall => shortfall > 0)}",
        "{Degrees.units(shortfalls.sum())}",
        "{Degrees.units(worst)}",
        if worst == 0 { "-" } else { "day {hour / 24 + 1} {(hour % 24).zero_pad(2)}:00" },
      ].join(" ")
  }
}

test "a warning gives the coldest weather at its own substation" (
  sketches: [Sketch; 3],
  seed: u64,
) {
  weather = Weather(Climate {}, seed)
  var expected = List<Text>()
  for at, sketch in sketches {
    place = Place { east: F64(sketch.x_m) - 700.0, north: F64(sketch.y_m) + 1900.0 }
    coldest = List.filled_by(24, hour => weather.outdoor(place, hour)).sorted()[0]
    if coldest >= Degrees(sketch.cold_end) { continue }
    expected.push(
      "S{at} fell to {coldest} °C, but its needs are only given down to {sketch.cold_end}.00 °C"
    )
  }

  expect curve_warnings(Trial(network_of(sketches), 1, seed)) == expected
}

test "there's a warning only if the weather went past a curve's cold end" {
  expect curve_warnings(still_trial(-28)).is_empty()
  expect curve_warnings(still_trial(-29)) == [
    "Mill fell to -31.00 °C, but its needs are only given down to -30.00 °C",
    "Farm fell to -31.00 °C, but its needs are only given down to -30.00 °C",
  ]
}
