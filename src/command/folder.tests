// What a run does to the folder of maps. test/paths.py tries links and spellings on a real disk.
import server/scenarios { CommandResult, check_concurrent, read_file, run_command, write_file }
import /src/main { first_day_maps, has_no_first_day_map, map_path, one_day, with_tool }
import /src/map/page
import /src/samples { plant_with, village, village_json }
import /src/trial { Trial }
import ./networks { level, still_network, substation }

// One need that's always above the ceiling.
fn over_ceiling() -> Text {
  still_network(plant_with(5, floor_c: 60, ceiling_c: 90), [substation("Far", 5400, level(92.5))])
}

const over_ceiling_table = """
  Substation  Delay (min)  Hours short  Degree-hours  Worst (°C)  Worst hour
  Far                  90           24         60.00        2.50  day 1 00:00

  """

// What's already in the folder

test "a longer trial's maps aren't mixed with a shorter one's" with scenarios {
  with_tool(() => {
    expect run_command("village.json --days 2 --seed 8 --out maps").exit_code == 0
    before = first_day_maps("maps")
    expect run_command("village.json {one_day}") == CommandResult {
      exit_code: 3,
      stderr: "coldsnap: \"day-002-hour-00.svg\" is from a trial of another length. "
        + "Remove the old maps, or choose another --out\n",
    }

    expect first_day_maps("maps") == before
  })
}

test "one leftover map is enough to refuse a run, which then saves none" with scenarios {
  with_tool(() => {
    write_file("net.json", over_ceiling())
    write_file("maps/day-002-hour-00.svg", "<svg/>")
    outcome = run_command("net.json --days 1 --seed 1 --out maps")
    expect outcome.exit_code == 3 and outcome.stdout == ""
    expect outcome.stderr.contains("day-002-hour-00.svg")
    expect read_file("maps/day-002-hour-00.svg") == "<svg/>" and has_no_first_day_map("maps")
  })
}

test "other files in the folder are left alone" with scenarios {
  with_tool(() => {
    write_file("maps/notes.svg", "mine")
    expect run_command("village.json {one_day}").exit_code == 0
    expect read_file("maps/notes.svg") == "mine"
  })
}

test "an annotated copy of a map doesn't stop the next run" with scenarios {
  with_tool(() => {
    write_file("maps/day-001-hour-05-annotated.svg", "mine")
    expect run_command("village.json {one_day}").stderr == ""
    expect read_file("maps/day-001-hour-05-annotated.svg") == "mine"
  })
}

test "a run that would replace its network file is bad input" with scenarios {
  (name, arguments) = each(
    ("day-001-hour-00.svg", "maps/day-001-hour-00.svg --days 1 --out maps"),
    ("day-002-hour-23.svg", "./maps/../maps/day-002-hour-23.svg --days 2 --out maps/."),
  )
  with_tool(() => {
    write_file("maps/{name}", over_ceiling())
    expect run_command("{arguments} --seed 1") == CommandResult {
      exit_code: 2,
      stderr: "coldsnap: \"{name}\" is the network file, and this run would replace it. "
        + "Move it, or choose another --out\n",
    }

    expect read_file("maps/{name}") == over_ceiling() and read_file(map_path("maps", 1)) is none
    expect run_command("maps/{name} --days 1 --seed 1 --out other")
      == CommandResult { stdout: over_ceiling_table }
  })
}

test "a network file can be named like a map of a trial of another length" with scenarios {
  with_tool(() => {
    write_file("maps/day-002-hour-00.svg", over_ceiling())
    expect run_command("maps/day-002-hour-00.svg --days 1 --seed 1 --out maps")
      == CommandResult { stdout: over_ceiling_table }
    expect read_file("maps/day-002-hour-00.svg") == over_ceiling()
    expect first_day_maps("maps").size == 24
  })
}

// How its path is spelled

test "a folder's path can end in a dot, whether or not it exists yet" with scenarios {
  (out, exists) = (each("maps/.", "maps/./."), each(false, true))
  with_tool(() => {
    write_file("net.json", over_ceiling())
    if exists { write_file("maps/notes.txt", "mine") }
    expect run_command("net.json --days 1 --seed 1 --out {out}")
      == CommandResult { stdout: over_ceiling_table }
    expect first_day_maps("maps").size == 24
  })
}

test "the working folder can be spelled ./." with scenarios {
  with_tool(() => {
    write_file("net.json", over_ceiling())
    expect run_command("net.json --days 1 --seed 1 --out ./. --margin 3") == CommandResult {
      stdout: """
        Substation  Delay (min)  Hours short  Degree-hours  By ceiling  By start  By forecast  Worst (°C)  Worst hour
        Far                  90           24         60.00       60.00      0.00         0.00        2.50  day 1 00:00

        Mean setting: 89.92 °C (without the margin 89.79 °C, best case 89.79 °C)

        """,
    }

    expect read_file("day-001-hour-23.svg") is not none
  })
}

// Runs that overlap, stop or fail

test "two trials into one folder act as if one ran after the other" with scenarios {
  set_time_limit(120s)
  with_tool(() => {
    check_concurrent("village.json {one_day}", "village.json --days 1 --seed 8 --out maps")
  })
}

fn drawn_maps(seed: u64) -> List<Text> {
  trial = Trial(village(), 1, seed)
  layout = page.Layout.of(trial)
  List.filled_by(24, hour => page.draw(trial, layout, hour))
}

test "a run that's stopped prints no table, and running it again completes the maps"
    with scenarios {
  set_time_limit(120s)
  earlier = drawn_maps(8)
  wanted = drawn_maps(7)
  with_tool(() => {
    for hour, svg in earlier { write_file(map_path("maps", hour), svg) }

    // Maps aren't synced, so they aren't promised to outlast a power cut.
    outcome = simulate(except: [:power_loss], () => run_command("village.json {one_day}"))

    saved = first_day_maps("maps")
    for hour, svg in saved { expect svg == earlier[hour] or svg == wanted[hour] }
    if outcome.exit_code == 0 or outcome.stdout != "" { expect saved == wanted }

    expect run_command("village.json {one_day}").exit_code == 0
    expect first_day_maps("maps") == wanted
  })
}

test "there's no table if the maps can't be saved" with scenarios {
  with_tool(() => {
    outcome = run_command("village.json --days 1 --seed 7 --out village.json")
    expect outcome.exit_code == 3
      and outcome.stdout == ""
      and outcome.stderr.contains("village.json")
    expect read_file("village.json") == village_json
  })
}
