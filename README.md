# Synthetic Cold Snap Trials

`coldsnap` shows the engineers of a district heating network how its supply temperature would cope with a cold snap. It invents winter weather over the network, and schedules the plant's setting ahead of the water's travel along the pipes. It saves an SVG map for each hour, with the underheated substations marked, and ends with a table of shortfalls.

## Run a trial

Build the program, and try the example town for five days:

    stet build -o tmp/coldsnap
    tmp/coldsnap examples/town.json --days 5 --seed 7 --out maps

The seed chooses the weather, so the same command always gives the same trial. This one saves maps/day-001-hour-00.svg to maps/day-005-hour-23.svg, and prints a row for each substation:

    Substation     Delay (min)  Hours short  Degree-hours  Worst (°C)  Worst hour
    Old Town                18            0          0.00        0.00  -
    Hospital                42            0          0.00        0.00  -
    University              46            0          0.00        0.00  -
    Harbor                  63           37        146.81        6.50  day 2 05:00
    ...

Here the plant knows the weather in advance, so **a trial with no option shows the best case**. A slow ramp or a long pipe only makes the plant heat up earlier. What's still short is a need above the plant's ceiling, which no schedule could have supplied.

The exit code is 2 for bad input, and 3 if the output couldn't be written.

### Read the table

A substation is underheated in an hour if its water is cooler than it needs in any minute of that hour. The hour's shortfall is the need less the coolest water that arrived.

- **Delay** is how long water takes to get there from the plant.
- **Hours short** is how many hours it was underheated.
- **Degree-hours** is the sum of its shortfalls.
- **Worst** is its largest shortfall, and **Worst hour** is the first hour that had it.

So Harbor was short for 37 hours, and by as much as 6.5 °C on the second morning.

### Read a map

Open maps/day-002-hour-05.svg in a browser to see that hour.

- The heading gives the plant's setting, and names the underheated substations, worst first.
- The square is the plant, and the lines are its pipes. A red triangle is an underheated substation, and a white circle is one that has enough heat. Point at either to see its name, its need and what it received.
- A label gives a substation's name, with its shortfall or else its outdoor temperature. It belongs to the nearest marker. On a crowded map, some labels are left out.
- The background is the outdoor temperature, from violet for the coldest to cream for the warmest.
- The chart below shows up to five days of the plant's setting and of the highest need, with this hour in yellow.

## Describe your network

A network is a JSON file like this one:

```json
{
  "plant": {"x_m": 0, "y_m": 0, "floor_c": 75, "ceiling_c": 105, "ramp_c_per_hour": 1.5},
  "substations": [
    {"name": "Harbor", "x_m": 1800, "y_m": -1900, "pipe_m": 3400, "flow_m_per_s": 0.9,
     "needs": [{"outdoor_c": -30, "supply_c": 120}, {"outdoor_c": 5, "supply_c": 70}]}
  ]
}
```

The plant's setting stays between its floor and its ceiling, and moves by at most its ramp limit in an hour. Positions are in meters, with x running east and y north. Temperatures can have two decimal places, and lengths and speeds three.

`needs` is a curve that gives the supply temperature for each outdoor temperature, coldest first. It follows straight lines between the points, and stays level past the ends. The program warns you if the weather gets colder than a curve goes, but not if it gets warmer.

An optional `"climate"` object, beside `"plant"`, can set any of these:

| Field | Default | Meaning |
|-|-|-|
| `mean_c` | -2 | The mean outdoor temperature between snaps |
| `daily_swing_c` | 2.5 | How far the afternoon is above the mean, and the night below it |
| `snap_depth_c` | 18 | How far the deepest snap takes the temperature down |
| `local_spread_c` | 4 | How much colder or warmer a local patch can be |
| `patch_m` | 12000 | Roughly the distance from one cold patch to the next |

## Try a real control room

Three options, alone or together, change how the plant is run. Degrees can have two decimal places.

- `--forecast HOURS`, from 0 to 240, limits what the plant knows to the needs of this hour and the next HOURS. It expects the last of them to hold. While it fills the pipes before the trial, it always knows the first hour's needs. **The forecast is exact as far as it reaches,** so a real one, which can be wrong, may miss more.
- `--start DEGREES`, from the floor to the ceiling, fills every pipe with water of that temperature when the trial begins. The plant has to ramp from it.
- `--margin DEGREES`, from 0 to 20, makes each setting that the plant chooses that much hotter than in the same run without it. **The plant's limits still hold,** so a margin stops at the ceiling, and from a start the plant gains it only as fast as it can ramp. It doesn't heat the water that a start leaves in the pipes.

Before any margin, the plant aims each hour for the coolest setting from which it could still meet the needs that it knows or expects. It moves as near to that as its ramp limit allows.

### Why a substation was short

With any option, even one that changes nothing, the table splits each hour's shortfall by its cause, and gives the plant's mean setting:

    tmp/coldsnap examples/town.json --days 5 --seed 7 --out maps --forecast 2 --start 80

    Substation     Delay (min)  Hours short  Degree-hours  By ceiling  By start  By forecast  Worst (°C)  Worst hour
    Old Town                18            2          2.34        0.00      2.34         0.00        1.68  day 1 00:00
    Hospital                42            3          7.05        0.00      7.05         0.00        3.54  day 1 00:00
    University              46            0          0.00        0.00      0.00         0.00        0.00  -
    Harbor                  63           49        180.99      146.81     32.28         1.90        7.58  day 1 01:00
    ...

    Mean setting: 95.69 °C (best case 96.48 °C)

**By ceiling** is the shortfall with no option, **By start** is how much more there is with `--start` alone, and **By forecast** is the rest. Each map then names the options in its heading, gives that hour's causes when you point at a triangle, and adds the best case's settings to its chart.

### What a margin wins, and what it costs

With `--forecast 2` alone, Harbor loses 1.90 degree-hours to the forecast, and Brickworks loses 25.64. A margin of two degrees wins back nearly all of that:

    tmp/coldsnap examples/town.json --days 5 --seed 7 --out maps --forecast 2 --margin 2

    Substation     Delay (min)  Hours short  Degree-hours  By ceiling  By start  By forecast  Worst (°C)  Worst hour
    ...
    Harbor                  63           37        146.81      146.81      0.00         0.00        6.50  day 2 05:00
    ...
    Brickworks             146           51        373.13      370.08      0.00         3.05       12.30  day 2 04:00
    ...

    Mean setting: 97.35 °C (without the margin 96.16 °C, best case 96.48 °C)

By ceiling, By start and the best case are worked out without the margin, so By forecast shows what it wins. **The first two means give its cost.** Here that's 1.19 °C, which is less than two degrees because the plant spends much of the trial at its ceiling.

The plant doesn't plan for the hours after a trial, so its settings may fall at the end. **Compare means only between trials of equal length.**

## What's proved

`stet prove` shows that these hold for every network, seed and choice of options.

- **Delays and needs.** A delay is the pipe length divided by the flow speed, rounded up to whole minutes. A need is read from the substation's own curve, at the weather of its own place and hour.
- **Limits.** The setting keeps to the floor, the ceiling and the ramp limit, also in its first move from a start.
- **The best case.** With no option, every need is met in every minute, as far as the ceiling allows. No schedule that does as well within the limits is cooler in any hour.
- **A forecast or a start.** The plant chooses each setting as described above. It uses no need that it doesn't yet know, and meets each one that it knows unless it could no longer have sent hotter water.
- **A margin.** It raises the settings as described above, and leaves nobody shorter in any hour. It doesn't change the needs, the best case, By ceiling or By start.
- **Shortfalls.** A substation counts as underheated exactly when the setting one delay earlier is below its need. The table's figures and the means are worked out as described above, and the causes are never negative and add up to the shortfall.
- **Saving.** The table is printed only after as many maps have been saved as the trial has hours. No map is saved at a path until a check has found that it isn't the network file. That check itself is only tested.

The compiler also checks that the code that runs a trial and draws a map can't read the clock or anything else outside. The proofs don't show that a run can't crash.

## What's only tested

**The proofs cover how a trial is worked out, but not what goes in or how it's shown.** `stet test --scripts` tests the rest:

- The command line and the network file reach the trial as you gave them, and bad input is refused.
- The weather is smooth across the map and through time, stays within its climate, and has snaps that travel.
- Each number, marker, label and color is in the right place. test/audit.py reads back the built program's maps and tables for up to 300 substations, and compares them with each other and with a plain model.
- The same inputs give the same bytes, and networks from across the ranges can be drawn without a crash.
- The maps are saved under the right names, and other files are left alone, even if two runs share a folder or a run is stopped. test/paths.py tries the network file under many spellings and links on a real disk.

The longest trial, of 100,000 days, takes about 20 minutes, so it's tested by hand. Run `PROGRAM=tmp/coldsnap slow/longest_trial.py`, and again with `--forecast 240 --start 70 --margin 20`.

NOTES.md has the finer rules, such as those for labels, links and what's already in the maps' folder.
