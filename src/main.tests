// These tests run the real main on a simulated machine.
import server/scenarios { CommandResult, check_concurrent, read_file, run_command, write_file }
import ./map/page
import ./samples { village, village_json }

pub const one_day = "--days 1 --seed 7 --out maps"

// The machine starts with village.json on its disk.
pub fn with_tool(scene: fn()) {
  scenarios.run(main, autostart: false, files: [("village.json", village_json)], scene)
}

pub fn map_path(folder: Str, hour: Int) -> Text { "{folder}/day-001-hour-{hour.zero_pad(2)}.svg" }

pub fn first_day_maps(folder: Str) -> List<Text> {
  List.filled_by(24, hour => read_file(map_path(folder, hour)) else panic("each hour has a map"))
}

pub fn expect_table(network_json: Str, options: Str, stdout: Str) {
  with_tool(() => {
    write_file("net.json", network_json)
    outcome = run_command("net.json {options} --out maps")
    expect outcome.exit_code == 0 and outcome.stdout == stdout
  })
}

fn drawn_maps(seed: u64) -> List<Text> {
  trial = Trial(village(), 1, seed)
  layout = page.Layout.of(trial)
  List.filled_by(24, hour => page.draw(trial, layout, hour))
}

test "a trial saves a map for each hour, and ends with a table that agrees" with scenarios {
  table_text = report.shortfall_table(Trial(village(), 1, 7))
  with_tool(() => {
    expect run_command("village.json {one_day}") == CommandResult { stdout: table_text }

    maps = first_day_maps("maps")
    for hour, svg in maps { expect svg.contains("day 1 {hour.zero_pad(2)}:00</title>") }
    marked = maps.count(svg => svg.contains(`class="underheated"`))
    expect marked > 0 and table_text.lines()[2].words().get(2) == "{marked}"
    expect read_file("maps/day-002-hour-00.svg") is none
  })
}

test "the same seed gives the same maps, and another seed replaces them" with scenarios {
  with_tool(() => {
    expect run_command("village.json {one_day}")
      == run_command("village.json --days 1 --seed 7 --out again")
    expect first_day_maps("maps") == first_day_maps("again")

    expect run_command("village.json --days 1 --seed 8 --out again").exit_code == 0
    expect first_day_maps("again").all(svg => svg.contains("Seed 8 "))
  })
}

test "a longer trial's maps aren't mixed with a shorter one's" with scenarios {
  with_tool(() => {
    expect run_command("village.json --days 2 --seed 8 --out maps").exit_code == 0
    before = first_day_maps("maps")
    expect run_command("village.json {one_day}") == CommandResult {
      exit_code: 3,
      stderr: "coldsnap: \"day-002-hour-00.svg\" is from a trial of another length. "
        + "Remove the old maps, or choose another --out\n",
    }

    expect first_day_maps("maps") == before
  })
}

test "other files in the folder are left alone" with scenarios {
  with_tool(() => {
    write_file("maps/notes.svg", "mine")
    expect run_command("village.json {one_day}").exit_code == 0
    expect read_file("maps/notes.svg") == "mine"
  })
}

test "an annotated copy of a map doesn't stop the next run" with scenarios {
  with_tool(() => {
    write_file("maps/day-001-hour-05-annotated.svg", "mine")
    expect run_command("village.json {one_day}").stderr == ""
    expect read_file("maps/day-001-hour-05-annotated.svg") == "mine"
  })
}

test "two trials into one folder act as if one ran after the other" with scenarios {
  set_time_limit(120s)
  with_tool(() => {
    check_concurrent("village.json {one_day}", "village.json --days 1 --seed 8 --out maps")
  })
}

test "a run that's stopped prints no table, and running it again completes the maps"
    with scenarios {
  set_time_limit(120s)
  earlier = drawn_maps(8)
  wanted = drawn_maps(7)
  with_tool(() => {
    for hour, svg in earlier { write_file(map_path("maps", hour), svg) }

    // Maps aren't synced, so they aren't promised to outlast a power cut.
    outcome = simulate(except: [:power_loss], () => run_command("village.json {one_day}"))

    saved = first_day_maps("maps")
    for hour, svg in saved { expect svg == earlier[hour] or svg == wanted[hour] }
    if outcome.exit_code == 0 or outcome.stdout != "" { expect saved == wanted }

    expect run_command("village.json {one_day}").exit_code == 0
    expect first_day_maps("maps") == wanted
  })
}

test "there's no table if the maps can't be saved" with scenarios {
  with_tool(() => {
    outcome = run_command("village.json --days 1 --seed 7 --out village.json")
    expect outcome.exit_code == 3
      and outcome.stdout == ""
      and outcome.stderr.contains("village.json")
    expect read_file("village.json") == village_json
  })
}

test "weather past a curve's end is a warning, and the trial goes on" with scenarios {
  with_tool(() => {
    write_file("mild.json", village_json.replace("-30", "0"))
    outcome = run_command("mild.json {one_day}")
    expect outcome.exit_code == 0
      and outcome.stderr.starts_with("coldsnap: warning: Mill fell to -")
  })
}

test "days and a seed are required, and have to be in range" with scenarios {
  arguments = each(
    "--days 1",
    "--seed 1",
    "--days 0 --seed 1",
    "--days 100001 --seed 1",
    "--days 1 --seed=-1",
  )
  with_tool(() => {
    expect run_command("village.json {arguments} --out maps").exit_code == 2
  })
}

test "a bad forecast, start or margin is refused by name, and no map is written" with scenarios {
  (option, value) = each(
    ("--forecast", "241"),
    ("--forecast", "-1"),
    ("--forecast", "1.5"),
    ("--forecast", "soon"),
    ("--forecast", ""),
    ("--start", "100.01"),
    ("--start", "69.99"),
    ("--start", "5000"),
    ("--start", "80.001"),
    ("--start", "warm"),
    ("--start", ""),
    ("--margin", "20.01"),
    ("--margin", "-0.01"),
    ("--margin", "-1"),
    ("--margin", "2.505"),
    ("--margin", "hot"),
    ("--margin", ""),
  )
  with_tool(() => {
    outcome = run_command("village.json {one_day} {option} {value}".trim())
    expect outcome.exit_code == 2 and outcome.stdout == "" and outcome.stderr.contains(option)
    expect read_file(map_path("maps", 0)) is none
  })
}

test "a forecast and a start reach the trial, up to the ends of their ranges" with scenarios {
  (options, handicap) = each(
    ("--forecast 0", Handicap { forecast: 0 }),
    ("--start 70", Handicap { start: 70 }),
    ("--forecast 240 --start 100.00", Handicap { forecast: 240, start: 100 }),
  )
  trial = Trial(village(), 1, 7, handicap)
  with_tool(() => {
    expect run_command("village.json {one_day} {options}")
      == CommandResult { stdout: report.shortfall_table(trial) }
    expect read_file(map_path("maps", 0)) == page.draw(trial, page.Layout.of(trial), 0)
  })
}

test "a margin reaches the trial by its value, up to the ends of its range" with scenarios {
  (value, margin) = each<(Str, Margin)>(("0", 0), ("2.500", 2.5), ("20", 20))
  trial = Trial(village(), 1, 7, margin: margin)
  with_tool(() => {
    expect run_command("village.json {one_day} --margin {value}")
      == CommandResult { stdout: report.shortfall_table(trial) }
    expect read_file(map_path("maps", 0)) == page.draw(trial, page.Layout.of(trial), 0)
  })
}

test "a network that's missing or wrong is refused" with scenarios {
  with_tool(() => {
    expect run_command("x {one_day}")
      == CommandResult { exit_code: 2, stderr: "coldsnap: \"x\": no such file or folder\n" }

    write_file("twins.json", village_json.replace("Farm", "Mill"))
    expect run_command("twins.json {one_day}") == CommandResult {
      exit_code: 2,
      stderr: "coldsnap: twins.json: two substations are named Mill\n",
    }
  })
}

test "a start above the ceiling and a forecast of 241 hours are bad input" with scenarios {
  (option, message) = each(
    ("--start 100.01", "--start must be from the plant's floor to its ceiling, 70.00 to 100.00"),
    ("--forecast 241", "--forecast must be 0 to 240 (see --help)"),
  )
  with_tool(() => {
    expect run_command("village.json {one_day} {option}")
      == CommandResult { exit_code: 2, stderr: "coldsnap: {message}\n" }
  })
}

// One need that's always above the ceiling.
const over_ceiling_json = `
  {
    "plant": {"x_m": 0, "y_m": 0, "floor_c": 60, "ceiling_c": 90, "ramp_c_per_hour": 5},
    "climate": {"mean_c": -10, "daily_swing_c": 0, "snap_depth_c": 0, "local_spread_c": 0},
    "substations": [
      {"name": "Far", "x_m": 5000, "y_m": 0, "pipe_m": 5400, "flow_m_per_s": 1,
       "needs": [{"outdoor_c": -40, "supply_c": 92.5}]}
    ]
  }
  `

const over_ceiling_table = """
  Substation  Delay (min)  Hours short  Degree-hours  Worst (°C)  Worst hour
  Far                  90           24         60.00        2.50  day 1 00:00

  """

test "a folder's path can end in a dot, whether or not it exists yet" with scenarios {
  (out, exists) = (each("maps/.", "maps/./."), each(false, true))
  with_tool(() => {
    write_file("net.json", over_ceiling_json)
    if exists { write_file("maps/notes.txt", "mine") }
    expect run_command("net.json --days 1 --seed 1 --out {out}")
      == CommandResult { stdout: over_ceiling_table }
    expect first_day_maps("maps").size == 24
  })
}

test "the working folder can be spelled ./." with scenarios {
  with_tool(() => {
    write_file("net.json", over_ceiling_json)
    expect run_command("net.json --days 1 --seed 1 --out ./. --margin 3") == CommandResult {
      stdout: """
        Substation  Delay (min)  Hours short  Degree-hours  By ceiling  By start  By forecast  Worst (°C)  Worst hour
        Far                  90           24         60.00       60.00      0.00         0.00        2.50  day 1 00:00

        Mean setting: 89.92 °C (without the margin 89.79 °C, best case 89.79 °C)

        """,
    }

    expect read_file("day-001-hour-23.svg") is not none
  })
}

test "a run that would replace its network file is bad input" with scenarios {
  (name, arguments) = each(
    ("day-001-hour-00.svg", "maps/day-001-hour-00.svg --days 1 --out maps"),
    ("day-002-hour-23.svg", "./maps/../maps/day-002-hour-23.svg --days 2 --out maps/."),
  )
  with_tool(() => {
    write_file("maps/{name}", over_ceiling_json)
    expect run_command("{arguments} --seed 1") == CommandResult {
      exit_code: 2,
      stderr: "coldsnap: \"{name}\" is the network file, and this run would replace it. "
        + "Move it, or choose another --out\n",
    }

    expect read_file("maps/{name}") == over_ceiling_json and read_file(map_path("maps", 1)) is none
    expect run_command("maps/{name} --days 1 --seed 1 --out other")
      == CommandResult { stdout: over_ceiling_table }
  })
}
