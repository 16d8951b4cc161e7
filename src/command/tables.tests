// The exact tables of small networks, with no option and then with each.
import server/scenarios { CommandResult, run_command, write_file }
import /src/main { expect_table, with_tool }
import /src/samples { plant_with }
import ./networks { level, sloped, still_network, substation }

// Real snaps, and a plant that moves one degree an hour.
const slow_plant_json = `
  {
    "plant": {"x_m": 0, "y_m": 0, "floor_c": 70, "ceiling_c": 105, "ramp_c_per_hour": 1},
    "substations": [
      {"name": "School", "x_m": 900, "y_m": 700, "pipe_m": 1500, "flow_m_per_s": 1.4,
       "needs": [{"outdoor_c": -35, "supply_c": 108}, {"outdoor_c": 5, "supply_c": 68}]},
      {"name": "Harbor", "x_m": 1800, "y_m": -1900, "pipe_m": 3400, "flow_m_per_s": 0.9,
       "needs": [{"outdoor_c": -35, "supply_c": 124}, {"outdoor_c": 5, "supply_c": 70}]},
      {"name": "Heights", "x_m": -4700, "y_m": 2900, "pipe_m": 7200, "flow_m_per_s": 0.6,
       "needs": [{"outdoor_c": -35, "supply_c": 115}, {"outdoor_c": 5, "supply_c": 66}]}
    ]
  }
  `

// Far needs more than the ceiling.
fn steady_pair() -> Text {
  still_network(plant_with(5), [
    substation("Near", 0, level(90)),
    substation("Far", 5400, level(103)),
  ])
}

// Far is two hours away, and the ramp never holds the plant back.
fn quick_plant() -> Text {
  far = substation("Far", 7200, sloped((-20, 100), (0, 80)))
  still_network(plant_with(50, floor_c: 60, ceiling_c: 120), [far], daily_swing_c: 10)
}

// Both have the same daily needs, and Far is two hours away.
fn swinging_pair() -> Text {
  needs = sloped((-30, 110), (10, 70))
  pair = [substation("Near", 0, needs), substation("Far", 7200, needs)]
  still_network(plant_with(3, floor_c: 60, ceiling_c: 120), pair, daily_swing_c: 5)
}

// With no option

test "with no option, there are no causes and no means" with scenarios {
  set_time_limit(120s)
  expect_table(
    slow_plant_json,
    "--days 3 --seed 7",
    """
      Substation  Delay (min)  Hours short  Degree-hours  Worst (°C)  Worst hour
      School               18            0          0.00        0.00  -
      Harbor               63           16         11.97        1.52  day 2 05:00
      Heights             200            0          0.00        0.00  -

      """,
  )
}

test "a delay is only rounded up past a whole minute, and a hundredth of a degree is a shortfall"
    with scenarios {
  substations = [
    substation("Exact", 126, level(90), flow: 0.7),
    substation("Whole", 900, level(80), flow: 1.5),
    substation("Over", 900.001, level(90.01), flow: 1.5),
  ]
  expect_table(
    still_network(plant_with(5, floor_c: 60, ceiling_c: 90), substations),
    "--days 1 --seed 1",
    """
      Substation  Delay (min)  Hours short  Degree-hours  Worst (°C)  Worst hour
      Exact                 3            0          0.00        0.00  -
      Whole                10            0          0.00        0.00  -
      Over                 11           24          0.24        0.01  day 1 00:00

      """,
  )
}

test "a need is level past either end of its curve, and only the cold end brings a warning"
    with scenarios {
  network = still_network(plant_with(5, floor_c: 60, ceiling_c: 90), [
    substation("Between", 0, sloped((-30, 100), (0, 90))),
    substation("Cold end", 0, sloped((-5, 95), (10, 70))),
    substation("Warm end", 0, sloped((-30, 120), (-20, 92))),
  ])
  with_tool(() => {
    write_file("net.json", network)
    expect run_command("net.json --days 1 --seed 1 --out maps") == CommandResult {
      stdout: """
        Substation  Delay (min)  Hours short  Degree-hours  Worst (°C)  Worst hour
        Between               0           24         80.16        3.34  day 1 00:00
        Cold end              0           24        120.00        5.00  day 1 00:00
        Warm end              0           24         48.00        2.00  day 1 00:00

        """,
      stderr: "coldsnap: warning: Cold end fell to -10.00 °C, "
        + "but its needs are only given down to -5.00 °C\n",
    }
  })
}

// With a start

test "a cold start leaves substations short until the ramp catches up" with scenarios {
  expect_table(
    steady_pair(),
    "--days 1 --seed 1 --start 70",
    """
      Substation  Delay (min)  Hours short  Degree-hours  By ceiling  By start  By forecast  Worst (°C)  Worst hour
      Near                  0            3         30.00        0.00     30.00         0.00       15.00  day 1 00:00
      Far                  90           24        207.00       72.00    135.00         0.00       33.00  day 1 00:00

      Mean setting: 96.67 °C (best case 99.79 °C)

      """,
  )
}

test "a start can be below zero, where a mean's half still goes to the warmer" with scenarios {
  expect_table(
    still_network(plant_with(0.12, floor_c: -10, ceiling_c: 0), [substation("Near", 0, level(-5))]),
    "--days 1 --seed 1 --start=-5.24",
    """
      Substation  Delay (min)  Hours short  Degree-hours  By ceiling  By start  By forecast  Worst (°C)  Worst hour
      Near                  0            1          0.12        0.00      0.12         0.00        0.12  day 1 00:00

      Mean setting: -5.00 °C (best case -5.00 °C)

      """,
  )
}

test "a pipe that takes longer than the trial only ever delivers the start" with scenarios {
  expect_table(
    still_network(plant_with(5, floor_c: 60), [substation("Remote", 90_000, level(95))]),
    "--days 1 --seed 1 --forecast 0 --start 78.500",
    """
      Substation  Delay (min)  Hours short  Degree-hours  By ceiling  By start  By forecast  Worst (°C)  Worst hour
      Remote             1500           24        396.00        0.00    396.00         0.00       16.50  day 1 00:00

      Mean setting: 61.06 °C (best case 63.13 °C)

      """,
  )
}

// With a forecast

test "a forecast that's shorter than the pipe misses the evening's cooling" with scenarios {
  expect_table(
    quick_plant(),
    "--days 1 --seed 1 --forecast 0",
    """
      Substation  Delay (min)  Hours short  Degree-hours  By ceiling  By start  By forecast  Worst (°C)  Worst hour
      Far                 120           10         32.77        0.00      0.00        32.77        5.18  day 1 22:00

      Mean setting: 87.18 °C (best case 86.84 °C)

      """,
  )
}

test "a forecast as long as the pipe is enough for a quick plant" with scenarios {
  expect_table(
    quick_plant(),
    "--days 1 --seed 1 --forecast 2",
    """
      Substation  Delay (min)  Hours short  Degree-hours  By ceiling  By start  By forecast  Worst (°C)  Worst hour
      Far                 120            0          0.00        0.00      0.00         0.00        0.00  -

      Mean setting: 86.84 °C (best case 86.84 °C)

      """,
  )
}

test "without a start, nothing is put down to one" with scenarios {
  set_time_limit(120s)
  expect_table(
    slow_plant_json,
    "--days 3 --seed 7 --forecast 1",
    """
      Substation  Delay (min)  Hours short  Degree-hours  By ceiling  By start  By forecast  Worst (°C)  Worst hour
      School               18            0          0.00        0.00      0.00         0.00        0.00  -
      Harbor               63           46         77.97       11.97      0.00        66.00        4.46  day 1 19:00
      Heights             200            8          7.58        0.00      0.00         7.58        1.51  day 1 20:00

      Mean setting: 97.60 °C (best case 98.84 °C)

      """,
  )
}

test "a shortfall can have all three causes" with scenarios {
  set_time_limit(120s)
  expect_table(
    slow_plant_json,
    "--days 3 --seed 7 --forecast 2 --start 78.5",
    """
      Substation  Delay (min)  Hours short  Degree-hours  By ceiling  By start  By forecast  Worst (°C)  Worst hour
      School               18            1          0.47        0.00      0.47         0.00        0.47  day 1 00:00
      Harbor               63           39         88.02       11.97     70.13         5.92        6.76  day 1 01:00
      Heights             200            5          1.48        0.00      0.28         1.20        0.51  day 1 20:00

      Mean setting: 97.61 °C (best case 98.84 °C)

      """,
  )
}

// With a margin

test "a margin of 0 still adds the causes and the means" with scenarios {
  expect_table(
    still_network(plant_with(5, floor_c: 60, ceiling_c: 120), [substation("Far", 5400, level(90))]),
    "--days 1 --seed 1 --margin 0",
    """
      Substation  Delay (min)  Hours short  Degree-hours  By ceiling  By start  By forecast  Worst (°C)  Worst hour
      Far                  90            0          0.00        0.00      0.00         0.00        0.00  -

      Mean setting: 89.79 °C (without the margin 89.79 °C, best case 89.79 °C)

      """,
  )
}

test "a plant that would rest at its floor runs hotter by the margin" with scenarios {
  expect_table(
    still_network(plant_with(5, ceiling_c: 110), [substation("Near", 0, level(65))]),
    "--days 1 --seed 1 --margin 2.5",
    """
      Substation  Delay (min)  Hours short  Degree-hours  By ceiling  By start  By forecast  Worst (°C)  Worst hour
      Near                  0            0          0.00        0.00      0.00         0.00        0.00  -

      Mean setting: 72.50 °C (without the margin 70.00 °C, best case 70.00 °C)

      """,
  )
}

test "a small margin wins back some of what a short forecast costs" with scenarios {
  expect_table(
    swinging_pair(),
    "--days 2 --seed 1 --forecast 0 --margin 1",
    """
      Substation  Delay (min)  Hours short  Degree-hours  By ceiling  By start  By forecast  Worst (°C)  Worst hour
      Near                  0            0          0.00        0.00      0.00         0.00        0.00  -
      Far                 120           16         16.56        0.00      0.00        16.56        1.58  day 1 22:00

      Mean setting: 91.00 °C (without the margin 90.00 °C, best case 90.73 °C)

      """,
  )
}

test "a larger margin wins back all of it" with scenarios {
  expect_table(
    swinging_pair(),
    "--days 2 --seed 1 --forecast 0 --margin 3",
    """
      Substation  Delay (min)  Hours short  Degree-hours  By ceiling  By start  By forecast  Worst (°C)  Worst hour
      Near                  0            0          0.00        0.00      0.00         0.00        0.00  -
      Far                 120            0          0.00        0.00      0.00         0.00        0.00  -

      Mean setting: 93.00 °C (without the margin 90.00 °C, best case 90.73 °C)

      """,
  )
}

test "a margin works with both a forecast and a start" with scenarios {
  expect_table(
    swinging_pair(),
    "--days 1 --seed 1 --forecast 1 --start 93 --margin 0.5",
    """
      Substation  Delay (min)  Hours short  Degree-hours  By ceiling  By start  By forecast  Worst (°C)  Worst hour
      Near                  0            0          0.00        0.00      0.00         0.00        0.00  -
      Far                 120            8          5.70        0.00      1.87         3.83        1.33  day 1 01:00

      Mean setting: 90.82 °C (without the margin 90.32 °C, best case 90.65 °C)

      """,
  )
}

test "a margin doesn't heat the water that a start left in the pipes" with scenarios {
  pair = [substation("Near", 0, level(81)), substation("Far", 7200, level(82))]
  expect_table(
    still_network(plant_with(5, ceiling_c: 110), pair),
    "--days 1 --seed 1 --start 80 --margin 2",
    """
      Substation  Delay (min)  Hours short  Degree-hours  By ceiling  By start  By forecast  Worst (°C)  Worst hour
      Near                  0            0          0.00        0.00      0.00         0.00        0.00  -
      Far                 120            2          4.00        0.00      4.00         0.00        2.00  day 1 00:00

      Mean setting: 83.92 °C (without the margin 81.92 °C, best case 81.92 °C)

      """,
  )
}

// Only the last hour, at 95 in both schedules, has room for any of the margin.
test "a margin can't win back what the ceiling or a cold start costs" with scenarios {
  expect_table(
    steady_pair(),
    "--days 1 --seed 1 --start 70 --margin 3",
    """
      Substation  Delay (min)  Hours short  Degree-hours  By ceiling  By start  By forecast  Worst (°C)  Worst hour
      Near                  0            3         30.00        0.00     30.00         0.00       15.00  day 1 00:00
      Far                  90           24        207.00       72.00    135.00         0.00       33.00  day 1 00:00

      Mean setting: 96.79 °C (without the margin 96.67 °C, best case 99.79 °C)

      """,
  )
}

test "a plant that can't ramp from its start gains no margin" with scenarios {
  expect_table(
    still_network(plant_with(0, floor_c: 60), [substation("Near", 600, level(82))]),
    "--days 1 --seed 1 --start 80 --margin 5",
    """
      Substation  Delay (min)  Hours short  Degree-hours  By ceiling  By start  By forecast  Worst (°C)  Worst hour
      Near                 10           24         48.00        0.00     48.00         0.00        2.00  day 1 00:00

      Mean setting: 80.00 °C (without the margin 80.00 °C, best case 82.00 °C)

      """,
  )
}
