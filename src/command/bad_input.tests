// Command lines and network files that are refused.
import server/scenarios { CommandResult, run_command, write_file }
import /src/main { has_no_first_day_map, one_day, with_tool }
import /src/samples { village_json }

test "days and a seed are required, and have to be in range" with scenarios {
  arguments = each(
    "--days 1",
    "--seed 1",
    "--days 0 --seed 1",
    "--days 100001 --seed 1",
    "--days 1 --seed=-1",
  )
  with_tool(() => {
    expect run_command("village.json {arguments} --out maps").exit_code == 2
  })
}

test "a bad forecast, start or margin is refused by name, and no map is written" with scenarios {
  (option, value) = each(
    ("--forecast", "241"),
    ("--forecast", "-1"),
    ("--forecast", "1.5"),
    ("--forecast", "soon"),
    ("--forecast", ""),
    ("--start", "100.01"),
    ("--start", "69.99"),
    ("--start", "5000"),
    ("--start", "80.001"),
    ("--start", "warm"),
    ("--start", ""),
    ("--margin", "20.01"),
    ("--margin", "-0.01"),
    ("--margin", "-1"),
    ("--margin", "2.505"),
    ("--margin", "hot"),
    ("--margin", ""),
  )
  with_tool(() => {
    outcome = run_command("village.json {one_day} {option} {value}".trim())
    expect outcome.exit_code == 2 and outcome.stdout == "" and outcome.stderr.contains(option)
    expect has_no_first_day_map("maps")
  })
}

test "the message for a start or a forecast that's out of range gives the range" with scenarios {
  (option, message) = each(
    ("--start 100.01", "--start must be from the plant's floor to its ceiling, 70.00 to 100.00"),
    ("--forecast 241", "--forecast must be 0 to 240 (see --help)"),
  )
  with_tool(() => {
    expect run_command("village.json {one_day} {option}")
      == CommandResult { exit_code: 2, stderr: "coldsnap: {message}\n" }
  })
}

test "a network that's missing or wrong is refused" with scenarios {
  with_tool(() => {
    expect run_command("x {one_day}")
      == CommandResult { exit_code: 2, stderr: "coldsnap: \"x\": no such file or folder\n" }

    write_file("twins.json", village_json.replace("Farm", "Mill"))
    expect run_command("twins.json {one_day}") == CommandResult {
      exit_code: 2,
      stderr: "coldsnap: twins.json: two substations are named Mill\n",
    }
  })
}

test "names that differ only in their spaces are refused, and no map is written" with scenarios {
  with_tool(() => {
    write_file("net.json", village_json.replace("Mill", "Mill Lane").replace("Farm", "Mill  Lane "))
    outcome = run_command("net.json {one_day}")
    expect outcome.exit_code == 2 and outcome.stdout == ""
    expect outcome.stderr.contains("two substations are named") and has_no_first_day_map("maps")
  })
}
