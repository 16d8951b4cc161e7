// These tests run the real main on a simulated machine. So do those in command/, which has a file
// for each other subject, and shares the helpers here.
import server/scenarios { CommandResult, read_file, run_command, write_file }
import ./map/page
import ./samples { village, village_json }

pub const one_day = "--days 1 --seed 7 --out maps"

// The machine starts with village.json on its disk.
pub fn with_tool(scene: fn()) {
  scenarios.run(main, autostart: false, files: [("village.json", village_json)], scene)
}

pub fn map_path(folder: Str, hour: Int) -> Text { "{folder}/day-001-hour-{hour.zero_pad(2)}.svg" }

pub fn first_day_maps(folder: Str) -> List<Text> {
  List.filled_by(24, hour => read_file(map_path(folder, hour)) else panic("each hour has a map"))
}

pub fn has_no_first_day_map(folder: Str) -> Bool {
  every hour in 0..24 { read_file(map_path(folder, hour)) is none }
}

pub fn expect_table(network_json: Str, options: Str, stdout: Str) {
  with_tool(() => {
    write_file("net.json", network_json)
    outcome = run_command("net.json {options} --out maps")
    expect outcome.exit_code == 0 and outcome.stdout == stdout
  })
}

test "a trial saves a map for each hour, and ends with a table that agrees" with scenarios {
  table_text = report.shortfall_table(Trial(village(), 1, 7))
  with_tool(() => {
    expect run_command("village.json {one_day}") == CommandResult { stdout: table_text }

    maps = first_day_maps("maps")
    for hour, svg in maps { expect svg.contains("day 1 {hour.zero_pad(2)}:00</title>") }
    marked = maps.count(svg => svg.contains(`class="underheated"`))
    expect marked > 0 and table_text.lines()[2].words().get(2) == "{marked}"
    expect read_file("maps/day-002-hour-00.svg") is none
  })
}

test "the same seed gives the same maps, and another seed replaces them" with scenarios {
  with_tool(() => {
    expect run_command("village.json {one_day}")
      == run_command("village.json --days 1 --seed 7 --out again")
    expect first_day_maps("maps") == first_day_maps("again")

    expect run_command("village.json --days 1 --seed 8 --out again").exit_code == 0
    expect first_day_maps("again").all(svg => svg.contains("Seed 8 "))
  })
}

test "a forecast and a start reach the trial, up to the ends of their ranges" with scenarios {
  (typed, options) = each(
    ("--forecast 0", Options { forecast: 0 }),
    ("--start 70", Options { start: 70 }),
    ("--forecast 240 --start 100.00", Options { forecast: 240, start: 100 }),
  )
  trial = Trial(village(), 1, 7, options)
  with_tool(() => {
    expect run_command("village.json {one_day} {typed}")
      == CommandResult { stdout: report.shortfall_table(trial) }
    expect read_file(map_path("maps", 0)) == page.draw(trial, page.Layout.of(trial), 0)
  })
}

test "a margin reaches the trial by its value, up to the ends of its range" with scenarios {
  (value, margin) = each<(Str, Margin)>(("0", 0), ("2.500", 2.5), ("20", 20))
  trial = Trial(village(), 1, 7, Options { margin })
  with_tool(() => {
    expect run_command("village.json {one_day} --margin {value}")
      == CommandResult { stdout: report.shortfall_table(trial) }
    expect read_file(map_path("maps", 0)) == page.draw(trial, page.Layout.of(trial), 0)
  })
}

test "weather past a curve's end is a warning, and the trial goes on" with scenarios {
  with_tool(() => {
    write_file("mild.json", village_json.replace("-30", "0"))
    outcome = run_command("mild.json {one_day}")
    expect outcome.exit_code == 0
      and outcome.stderr.starts_with("coldsnap: warning: Mill fell to -")
  })
}
