// Runs of examples/town.json: those in README.md, the digests of its maps, and two more.
import codec
import sha256
import server/scenarios { read_file, run_command, write_file }
import /src/main { expect_table, first_day_maps, one_day, with_tool }
import /src/map/read_back { misleading_labels }

const town_json: Str = embed "../../examples/town.json"

// Runs the five days that README.md uses, and returns the table. Call it inside `with_tool`.
fn run_town(options: Str) -> Text {
  write_file("town.json", town_json)
  outcome = run_command("town.json --days 5 --seed 7 --out maps {options}".trim())
  expect outcome.exit_code == 0 and outcome.stderr == ""
  outcome.stdout
}

test "README.md shows the town's best case" with scenarios {
  set_time_limit(120s)
  with_tool(() => {
    expect run_town("").lines()[..5] == [
      "Substation     Delay (min)  Hours short  Degree-hours  Worst (°C)  Worst hour",
      "Old Town                18            0          0.00        0.00  -",
      "Hospital                42            0          0.00        0.00  -",
      "University              46            0          0.00        0.00  -",
      "Harbor                  63           37        146.81        6.50  day 2 05:00",
    ]

    expect read_file("maps/day-005-hour-23.svg") is not none
  })
}

test "README.md shows the town with a forecast and a start" with scenarios {
  set_time_limit(120s)
  with_tool(() => {
    printed = run_town("--forecast 2 --start 80")
    expect printed.lines()[..5] == [
      "Substation     Delay (min)  Hours short  Degree-hours  By ceiling  By start  By forecast  Worst (°C)  Worst hour",
      "Old Town                18            2          2.34        0.00      2.34         0.00        1.68  day 1 00:00",
      "Hospital                42            3          7.05        0.00      7.05         0.00        3.54  day 1 00:00",
      "University              46            0          0.00        0.00      0.00         0.00        0.00  -",
      "Harbor                  63           49        180.99      146.81     32.28         1.90        7.58  day 1 01:00",
    ]

    expect printed.ends_with("\n\nMean setting: 95.69 °C (best case 96.48 °C)\n")
  })
}

test "README.md shows what a margin wins back from a short forecast" with scenarios {
  set_time_limit(120s)
  (options, harbor, brickworks, means) = each(
    (
      "--forecast 2",
      "Harbor                  63           42        148.71      146.81      0.00         1.90        6.50  day 2 05:00",
      "Brickworks             146           69        395.72      370.08      0.00        25.64       12.30  day 2 04:00",
      "96.16 °C (best case 96.48 °C)",
    ),
    (
      "--forecast 2 --margin 2",
      "Harbor                  63           37        146.81      146.81      0.00         0.00        6.50  day 2 05:00",
      "Brickworks             146           51        373.13      370.08      0.00         3.05       12.30  day 2 04:00",
      "97.35 °C (without the margin 96.16 °C, best case 96.48 °C)",
    ),
  )
  with_tool(() => {
    printed = run_town(options)
    expect printed.lines()[4] == harbor and printed.lines()[10] == brickworks
    expect printed.ends_with("\n\nMean setting: {means}\n")
  })
}

// A digest is of the table and all 120 maps, so it catches any byte that changes from one version
// to the next. Replace one only if what its test names was meant to change.
fn expect_digest(options: Str, digest: Str) {
  with_tool(() => {
    var output = run_town(options)
    for hour in 0..120 {
      path = "maps/day-00{hour / 24 + 1}-hour-{(hour % 24).zero_pad(2)}.svg"
      output.add(read_file(path) else panic("each hour has a map"))
    }

    expect codec.hex(sha256.sha256(output)) == digest
  })
}

// The other digests cover these too, so if this one changes, expect them to.
test "a digest protects the seed's weather, the best case, and how maps and tables are laid out"
    with scenarios {
  set_time_limit(120s)
  expect_digest("", "c0922e43e63c91dd76ab43c198afcecd1057cc3f2298bf2fa4a63c2b7f572eee")
}

test "digests protect the choices from a forecast or a start, and how their causes are shown"
    with scenarios {
  set_time_limit(120s)
  (options, digest) = each(
    ("--forecast 2", "df91b97b5ca894b1db6562aa6c98207ced423e1fea88c1c1bbca546c9594c641"),
    ("--start 80", "119d7c35e2b0d8c81b629e092af25d320c3e134d415fec7038916d195e052b62"),
    ("--forecast 2 --start 80", "e458dff67086ae6c429beafb7be61ae5182116d343f0c84cf994f2a1f66540d3"),
  )
  expect_digest(options, digest)
}

test "a digest protects the settings with a margin, its heading and its three means"
    with scenarios {
  set_time_limit(120s)
  expect_digest(
    "--forecast 2 --margin 2",
    "9ebf820ee7fefe37853c78be54feccbabeebe9098db2163cb66fbd8bebd09443",
  )
}

test "from a cold start, the means show that a margin costs heat" with scenarios {
  set_time_limit(120s)
  expect_table(
    town_json,
    "--days 2 --seed 7 --start 75 --margin 2",
    """
      Substation     Delay (min)  Hours short  Degree-hours  By ceiling  By start  By forecast  Worst (°C)  Worst hour
      Old Town                18            5         20.52        0.00     20.52         0.00        6.68  day 1 00:00
      Hospital                42            6         29.00        0.00     29.00         0.00        8.54  day 1 00:00
      University              46            2          3.62        0.00      3.62         0.00        2.45  day 1 00:00
      Harbor                  63           48        203.09      103.66     99.43         0.00       12.58  day 1 01:00
      Mill Lane               61           19         81.24       45.60     35.64         0.00        9.21  day 1 01:00
      North Heights          104           40        218.92      156.38     62.54         0.00       10.86  day 1 01:00
      Airport                132            7         33.32        0.00     33.32         0.00        7.43  day 1 02:00
      Riverside              144           29         78.62       34.21     44.41         0.00        8.28  day 1 02:00
      Garden Suburb          200            0          0.00        0.00      0.00         0.00        0.00  -
      Brickworks             146           48        474.90      262.38    212.52         0.00       15.98  day 1 01:00
      Swimming Hall           47            5         22.09        0.00     22.09         0.00        7.33  day 1 00:00
      East School             82            6         26.61        0.00     26.61         0.00        7.10  day 1 01:00

      Mean setting: 99.06 °C (without the margin 99.03 °C, best case 102.67 °C)

      """,
  )
}

// Foundry is just to the right of Hospital, and Dairy is in the way above it.
const dairy_and_foundry = `
  {"name": "Dairy", "x_m": 2600, "y_m": 1900, "pipe_m": 3500, "flow_m_per_s": 1,
   "needs": [{"outdoor_c": -40, "supply_c": 80}]},
  {"name": "Foundry", "x_m": 3570, "y_m": 1030, "pipe_m": 4000, "flow_m_per_s": 1,
   "needs": [{"outdoor_c": -40, "supply_c": 120}]}
  `

test "Hospital's label isn't put over Foundry's triangle" with scenarios {
  (town, some(end)) = town_json.cut_last(']') else panic("the substations come last")
  with_tool(() => {
    write_file("net.json", "{town}, {dairy_and_foundry}]{end}")
    expect run_command("net.json {one_day}").stdout == """
      Substation     Delay (min)  Hours short  Degree-hours  Worst (°C)  Worst hour
      Old Town                18            0          0.00        0.00  -
      Hospital                42            0          0.00        0.00  -
      University              46            0          0.00        0.00  -
      Harbor                  63            3          5.91        3.03  day 1 23:00
      Mill Lane               61            2          2.77        2.12  day 1 23:00
      North Heights          104            6         20.09        6.20  day 1 23:00
      Airport                132            0          0.00        0.00  -
      Riverside              144            1          0.69        0.69  day 1 23:00
      Garden Suburb          200            0          0.00        0.00  -
      Brickworks             146            9         50.47        9.34  day 1 23:00
      Swimming Hall           47            0          0.00        0.00  -
      East School             82            0          0.00        0.00  -
      Dairy                   59            0          0.00        0.00  -
      Foundry                 67           24        360.00       15.00  day 1 00:00

      """

    expect misleading_labels(first_day_maps("maps")[23]) == []
  })
}
