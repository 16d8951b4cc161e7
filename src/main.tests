// These tests run the real main on a simulated machine.
import server/scenarios { CommandResult, run_command, write_file }

const village = `
  {
    "plant": {"x_m": 0, "y_m": 0, "floor_c": 70, "ceiling_c": 100, "ramp_c_per_hour": 2},
    "substations": [
      {"name": "Mill", "x_m": 800, "y_m": 100, "pipe_m": 900, "flow_m_per_s": 1.5,
       "needs": [{"outdoor_c": -30, "supply_c": 95}, {"outdoor_c": 10, "supply_c": 60}]},
      {"name": "Farm", "x_m": -2000, "y_m": 3000, "pipe_m": 4500, "flow_m_per_s": 0.5,
       "needs": [{"outdoor_c": -30, "supply_c": 130}, {"outdoor_c": 10, "supply_c": 65}]}
    ]
  }
  `

fn with_tool(scene: fn()) {
  scenarios.run(main, autostart: false, files: [("village.json", village)], scene)
}

test "each substation's delay is printed" with scenarios {
  with_tool(() => {
    expect run_command("village.json") == CommandResult { stdout: "Mill: 10 min\nFarm: 150 min\n" }
  })
}

test "a network that's missing or wrong is refused" with scenarios {
  with_tool(() => {
    expect run_command("x")
      == CommandResult { exit_code: 2, stderr: "coldsnap: \"x\": no such file or folder\n" }

    write_file("twins.json", village.replace("Farm", "Mill"))
    expect run_command("twins.json") == CommandResult {
      exit_code: 2,
      stderr: "coldsnap: twins.json: two substations are named Mill\n",
    }
  })
}
