// These tests run the real main on a simulated machine.
import server/scenarios { CommandResult, run_command, write_file }
import ./samples { village_json }

fn with_tool(scene: fn()) {
  scenarios.run(main, autostart: false, files: [("village.json", village_json)], scene)
}

test "each substation's delay is printed" with scenarios {
  with_tool(() => {
    expect run_command("village.json") == CommandResult { stdout: "Mill: 10 min\nFarm: 150 min\n" }
  })
}

test "a network that's missing or wrong is refused" with scenarios {
  with_tool(() => {
    expect run_command("x")
      == CommandResult { exit_code: 2, stderr: "coldsnap: \"x\": no such file or folder\n" }

    write_file("twins.json", village_json.replace("Farm", "Mill"))
    expect run_command("twins.json") == CommandResult {
      exit_code: 2,
      stderr: "coldsnap: twins.json: two substations are named Mill\n",
    }
  })
}
