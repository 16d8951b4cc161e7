// These tests run the real main on a simulated machine.
import server/scenarios { CommandResult, run_command, write_file }
import ./samples { village, village_json }

fn with_tool(scene: fn()) {
  scenarios.run(main, autostart: false, files: [("village.json", village_json)], scene)
}

test "a trial ends with its table" with scenarios {
  table_text = report.shortfall_table(Trial(village(), 1, 7))
  with_tool(() => {
    expect run_command("village.json --days 1 --seed 7") == CommandResult { stdout: table_text }
  })
}

test "weather past a curve's end is a warning, and the trial goes on" with scenarios {
  with_tool(() => {
    write_file("mild.json", village_json.replace("-30", "0"))
    outcome = run_command("mild.json --days 1 --seed 7")
    expect outcome.exit_code == 0
      and outcome.stderr.starts_with("coldsnap: warning: Mill fell to -")
  })
}

test "days and a seed are required, and have to be in range" with scenarios {
  arguments = each("--days 1", "--seed 1", "--days 0 --seed 1", "--days 1 --seed=-1")
  with_tool(() => {
    expect run_command("village.json {arguments}").exit_code == 2
  })
}

test "a network that's missing or wrong is refused" with scenarios {
  with_tool(() => {
    expect run_command("x --days 1 --seed 7")
      == CommandResult { exit_code: 2, stderr: "coldsnap: \"x\": no such file or folder\n" }

    write_file("twins.json", village_json.replace("Farm", "Mill"))
    expect run_command("twins.json --days 1 --seed 7") == CommandResult {
      exit_code: 2,
      stderr: "coldsnap: twins.json: two substations are named Mill\n",
    }
  })
}
