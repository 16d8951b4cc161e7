import ./network { Network }
import ./samples { village }
import ./weather { Climate }

// The same weather everywhere and every day: 2 degrees below the mean at 03:00, and 2 above it at
// 15:00.
fn plain_trial(mean_c: i8) -> Trial {
  climate = Climate {
    mean_c: Degrees(mean_c),
    daily_swing_c: 2,
    snap_depth_c: 0,
    local_spread_c: 0,
  }

  Trial(Network { ..village(), climate }, 2, 1)
}

// Farm is short at 01:00 and 05:00 by 0.32, at 02:00 and 04:00 by 0.64, and at 03:00 by 0.75.
test "the table adds up each substation's shortfalls" {
  expect shortfall_table(plain_trial(-10)).lines() == [
    "Substation  Delay (min)  Hours short  Degree-hours  Worst (°C)  Worst hour",
    "Mill                 10            0          0.00        0.00  -",
    "Farm                150           10          5.34        0.75  day 1 03:00",
  ]
}

test "there's a warning only if the weather went past a curve's cold end" {
  expect curve_warnings(plain_trial(-28)).is_empty()
  expect curve_warnings(plain_trial(-29)) == [
    "Mill fell to -31.00 °C, but its needs are only given down to -30.00 °C",
    "Farm fell to -31.00 °C, but its needs are only given down to -30.00 °C",
  ]
}
