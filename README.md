# Synthetic Cold Snap Trials

`coldsnap` invents winter weather over a district heating network, and schedules the plant's supply temperature ahead of the water's travel along the pipes. It saves an SVG map for each hour, with the underheated substations marked, and ends with a table of shortfalls.

    stet build -o tmp/coldsnap
    tmp/coldsnap examples/town.json --days 5 --seed 7 --out maps

This saves maps/day-001-hour-00.svg to maps/day-005-hour-23.svg, and prints a row for each substation:

    Substation     Delay (min)  Hours short  Degree-hours  Worst (°C)  Worst hour
    Old Town                18            0          0.00        0.00  -
    Hospital                42            0          0.00        0.00  -
    University              46            0          0.00        0.00  -
    Harbor                  63           37        146.81        6.50  day 2 05:00
    ...

Degree-hours is the sum of the hourly shortfalls. The exit code is 2 for bad input, and 3 if the output couldn't be written.

The schedule knows the trial's weather in advance, so **a trial shows the best case**. A slow ramp or a long pipe makes the plant heat up earlier, as the chart under each map shows. What's still short is what no schedule could have supplied.

## The network file

```json
{
  "plant": {"x_m": 0, "y_m": 0, "floor_c": 75, "ceiling_c": 105, "ramp_c_per_hour": 1.5},
  "substations": [
    {"name": "Harbor", "x_m": 1800, "y_m": -1900, "pipe_m": 3400, "flow_m_per_s": 0.9,
     "needs": [{"outdoor_c": -30, "supply_c": 120}, {"outdoor_c": 5, "supply_c": 70}]}
  ]
}
```

x runs east and y north. `needs` gives the supply temperature for each outdoor temperature, coldest first. It follows straight lines between the points, and stays level past the ends. Temperatures can have two decimal places, and lengths and speeds three.

An optional `"climate"` object, beside `"plant"`, can set any of these:

| Field | Default | Meaning |
|-|-|-|
| `mean_c` | -2 | The mean outdoor temperature between snaps |
| `daily_swing_c` | 2.5 | How far the afternoon is above the mean, and the night below it |
| `snap_depth_c` | 18 | How far the deepest snap takes the temperature down |
| `local_spread_c` | 4 | How much colder or warmer a local patch can be |
| `patch_m` | 12000 | Roughly the distance from one cold patch to the next |

## What's proved

For every network and seed:

- A delay is the pipe length divided by the flow speed, rounded up to whole minutes.
- The plant's setting stays between its floor and ceiling, and never moves further from one hour to the next than the ramp limit.
- A substation gets the underheated marker, and the table counts that hour as short, exactly when in some minute of the hour the plant's setting one delay earlier is below its need.
- An hour's shortfall is the need less the coolest water that arrived in it, or 0. Degree-hours is the sum of a substation's shortfalls, the worst is the largest of them, and the worst hour is the first that has it.
- In every minute, each substation receives what it needs, or the ceiling if it needs more. The trial's schedule, which the maps and the table are made from, starts no earlier than the longest pipe needs, and no schedule for those hours that does this within the plant's limits is cooler in any of them.
- A substation's need in each hour is on its own curve, rounded up to 0.01 °C, at the outdoor temperature of its own place and that hour. Only the climate and the seed choose the weather.
- The table is printed only after a map has been saved for every hour, and it's made from the same trial as they are. Saving maps removes and renames nothing.

## What's only tested

- Reading the network file.
- That the weather is smooth across the map and through time, and has its snaps.
- Drawing and saving the maps, and printing the table. test/audit.py checks the saved maps of 300 substations against the rules above and against the table.
- That the same inputs and seed give byte-identical maps. The compiler also checks that the code that runs a trial and draws a map can't read the clock, the system's random numbers or anything else outside.

The ranges of the numbers in the file are checked as it's read.
