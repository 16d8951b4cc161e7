# Synthetic Cold Snap Trials

`coldsnap` invents winter weather over a district heating network, and schedules the plant's supply temperature ahead of the water's travel along the pipes. It saves an SVG map for each hour, with the underheated substations marked, and ends with a table of shortfalls.

    stet build -o tmp/coldsnap
    tmp/coldsnap examples/town.json --days 5 --seed 7 --out maps

This saves maps/day-001-hour-00.svg to maps/day-005-hour-23.svg, and prints a row for each substation:

    Substation     Delay (min)  Hours short  Degree-hours  Worst (°C)  Worst hour
    Old Town                18            0          0.00        0.00  -
    Hospital                42            0          0.00        0.00  -
    University              46            0          0.00        0.00  -
    Harbor                  63           37        146.81        6.50  day 2 05:00
    ...

Degree-hours is the sum of the hourly shortfalls. The exit code is 2 for bad input, and 3 if the output couldn't be written.

A run never changes its network file. If a map would replace it, however either path is spelled or linked, that's bad input, and no map is written. Under any other name it can be in `--out`.

**A label on a map is always plainly nearest its own marker.** Measured from the label's middle, every other marker, the plant's too, is at least one and a half times as far away as its own. A label goes above, below or to either side of its marker, and keeps that place through the trial. If no side has room and keeps this rule, the label is left out, and the marker's tooltip still has the name.

By default the plant knows the trial's weather in advance, so **a trial shows the best case**. A slow ramp or a long pipe makes the plant heat up earlier, as the chart under each map shows. What's still short is what no schedule could have supplied, which is a need above the ceiling.

## A short forecast and a cold start

Two options, alone or together, show what a real control room would miss:

- `--forecast HOURS`, from 0 to 240. The plant knows the needs of this hour and the next HOURS, and expects the last of them to hold. **The forecast is exact as far as it reaches,** so a real one, which can be wrong, may miss more.
- `--start DEGREES`, from the floor to the ceiling, with two decimal places at most. Every pipe is full of this setting when the trial begins, and the plant has to ramp from it.

Each hour the plant aims for the coolest setting from which it could still meet the needs that it knows or expects, and moves as near to that as its ramp limit allows.

    tmp/coldsnap examples/town.json --days 5 --seed 7 --out maps --forecast 2 --start 80

The table then says why each substation was short:

    Substation     Delay (min)  Hours short  Degree-hours  By ceiling  By start  By forecast  Worst (°C)  Worst hour
    Old Town                18            2          2.34        0.00      2.34         0.00        1.68  day 1 00:00
    Hospital                42            3          7.05        0.00      7.05         0.00        3.54  day 1 00:00
    University              46            0          0.00        0.00      0.00         0.00        0.00  -
    Harbor                  63           49        180.99      146.81     32.28         1.90        7.58  day 1 01:00
    ...

    Mean setting: 95.69 °C (best case 96.48 °C)

By ceiling is the shortfall with no option, By start is how much more there is with `--start` alone, and By forecast is the rest. Each map names the options in its heading, gives that hour's three parts in an underheated marker's tooltip, and draws the best case's settings in its chart.

## A safety margin

`--margin DEGREES`, from 0 to 20 with two decimal places at most, makes each setting that the plant chooses that much hotter than in the same run without it. It works alone or with the other options. **The plant's limits still hold,** so a margin stops at the ceiling, and from `--start` the plant gains it only as fast as its ramp limit allows. The water that a start leaves in the pipes stays as it is.

With a forecast of two hours, two of the town's substations lose heat to it:

    tmp/coldsnap examples/town.json --days 5 --seed 7 --out maps --forecast 2

    Substation     Delay (min)  Hours short  Degree-hours  By ceiling  By start  By forecast  Worst (°C)  Worst hour
    ...
    Harbor                  63           42        148.71      146.81      0.00         1.90        6.50  day 2 05:00
    ...
    Brickworks             146           69        395.72      370.08      0.00        25.64       12.30  day 2 04:00
    ...

    Mean setting: 96.16 °C (best case 96.48 °C)

Two degrees win back nearly all of that:

    tmp/coldsnap examples/town.json --days 5 --seed 7 --out maps --forecast 2 --margin 2

    Substation     Delay (min)  Hours short  Degree-hours  By ceiling  By start  By forecast  Worst (°C)  Worst hour
    ...
    Harbor                  63           37        146.81      146.81      0.00         0.00        6.50  day 2 05:00
    ...
    Brickworks             146           51        373.13      370.08      0.00         3.05       12.30  day 2 04:00
    ...

    Mean setting: 97.35 °C (without the margin 96.16 °C, best case 96.48 °C)

By ceiling, By start and the best case are worked out without the margin, so By forecast shows what it wins. **The first two means give its cost,** since the second is the mean of the same run without `--margin`. Here that's 1.19 °C, which is less than two degrees because the plant spends much of the trial at its ceiling. Even a margin of 0 brings the causes, the three means and the best case's line, and each map's heading names it.

The plant doesn't plan for the hours after a trial, so its settings may fall at the end. **Compare means only between trials of equal length.**

## The network file

```json
{
  "plant": {"x_m": 0, "y_m": 0, "floor_c": 75, "ceiling_c": 105, "ramp_c_per_hour": 1.5},
  "substations": [
    {"name": "Harbor", "x_m": 1800, "y_m": -1900, "pipe_m": 3400, "flow_m_per_s": 0.9,
     "needs": [{"outdoor_c": -30, "supply_c": 120}, {"outdoor_c": 5, "supply_c": 70}]}
  ]
}
```

x runs east and y north. `needs` gives the supply temperature for each outdoor temperature, coldest first. It follows straight lines between the points, and stays level past the ends. Temperatures can have two decimal places, and lengths and speeds three.

An optional `"climate"` object, beside `"plant"`, can set any of these:

| Field | Default | Meaning |
|-|-|-|
| `mean_c` | -2 | The mean outdoor temperature between snaps |
| `daily_swing_c` | 2.5 | How far the afternoon is above the mean, and the night below it |
| `snap_depth_c` | 18 | How far the deepest snap takes the temperature down |
| `local_spread_c` | 4 | How much colder or warmer a local patch can be |
| `patch_m` | 12000 | Roughly the distance from one cold patch to the next |

## What's proved

These hold for every network, seed, forecast, start and margin.

Delays and needs:

- A delay is the pipe length divided by the flow speed, rounded up to whole minutes.
- A substation's need is read from its own curve, at the outdoor temperature of its own place and hour, and rounded up to 0.01 °C. Only the climate and the seed choose the weather.

The plant's settings:

- The setting stays between the floor and the ceiling, and never moves further in an hour than the ramp limit. With a start, every pipe begins full of it, and the first move from it keeps the ramp limit too.
- With no forecast and no start, each substation receives at least what it needs in every minute, or the ceiling if it needs more.
- With no option, the schedule is the best case. It begins just early enough to fill the longest pipe. No other schedule that serves everyone as well, within the plant's limits, is cooler in any hour.
- With a forecast or a start, and no margin, the plant aims each hour for the coolest setting from which it could ramp to the needs that it knows or expects. A need counts until all its water has left. The plant gets as near to that aim as its limits allow.
- No setting depends on a need that the plant didn't yet know. It always knows the trial's first hour, even when it's filling the pipes further ahead than its forecast reaches.
- Once the plant knows a need, it meets it. The only exception is a minute for which, within its limits, it could no longer have sent hotter water.

A margin, compared with the same run without it:

- Each setting that the plant chooses is hotter by the margin, or by as much of it as the ceiling and the ramp from a start allow. The water that a start leaves in the pipes is unchanged.
- No substation is shorter of heat in any hour. The needs, the best case, By ceiling and By start are unchanged.
- The settings that a trial keeps for its mean without the margin are exactly that run's.

Shortfalls:

- A substation is underheated in an hour exactly when, in some minute of it, the plant's setting one delay earlier is below its need. That decides both its marker and its Hours short.
- An hour's shortfall is the need less the coolest water that arrived in it, or 0 if that was enough. Degree-hours is the sum of a substation's shortfalls, Worst is the largest, and Worst hour is the first that has it.
- An hour's three causes are never negative, and add up exactly to its shortfall. By ceiling is how far the need is above the ceiling, and By start is how much more is short with the start alone. By start is 0 without a start, and By forecast is 0 without a forecast. The table's causes are the sums of the hours', and add up to Degree-hours.
- A mean setting is over the trial's own hours, to the nearest 0.01 °C, with halves going to the warmer.
- The table is printed only after as many maps have been saved as the trial has hours.

The network file:

- No map is saved at a path unless a check has found that it isn't the network file, and a run that's refused for that has saved no map. The check itself is only tested.

**The proofs cover how a trial is worked out, but not what goes in or how it's shown.** It's only tested that the trial gets the network, days, seed and options that you gave, and that the weather is smooth. It's also only tested that each number and marker ends up in the right row, column and map. The proofs don't show that a run can't crash.

The compiler also checks that the code that runs a trial and draws a map can't read the clock, the system's random numbers or anything else outside.

## What's only tested

- Reading the command line and the network file, and passing them to the trial. The ranges of their numbers are checked on every run, and so is that names differ by more than spacing or invisible characters.
- That the weather is smooth across the map and through time, stays within its climate, and has snaps that travel.
- Drawing the maps and printing the table. test/audit.py runs the built program on 300 substations for 12 days, and on 9 for 2. It reads back every map, and checks:
  - each marker against the settings of the earlier maps, and every column of the table against the markers
  - that each marker, pipe and label is at its own substation's place, at the scale bar's scale
  - that the chart draws the settings and the highest needs of the days that it names
  - for a sample of the markers, that the color underneath is the key's color for the weather there, to within 0.2 °C
  - with a forecast, a start and both, each with and without a margin, and with a margin alone, that the settings, the tooltips' causes, the table, the means and the best case's line match a plain model, and that the heading names the options
- That with no option, the example's table and maps are byte for byte what they were before there were options, and with a forecast, a start or both, what they were before there was a margin. Its maps with a margin haven't changed either.
- That the background paints each place's own temperature, to within a tenth of `local_spread_c` plus a hundredth of `snap_depth_c`, or else the map says that its colors are rough.
- That the heading's counts have their thousands commas.
- That names fit the heading, and stay off the markers and each other, going by Arial's widths for a sample of characters.
- That each label is plainly nearest its own marker and keeps one place, and that every side is tried before one is left out.
- The warning about weather past a curve's end.
- Saving each map under its own name, leaving other files alone, the ways to spell `--out`, two runs into one folder, and a run that's killed or meets a failing disk.
- That the network file survives a run, on a real disk, under other spellings and through symbolic and hard links.
- That the same inputs and seed give byte-identical maps, by running twice on one machine.
- That generated networks from across the ranges can be drawn without a crash.
- The longest trial, of 100,000 days, on one substation. That takes too long for `stet test`, so run `PROGRAM=tmp/coldsnap slow/longest_trial.py`, and again with `--forecast 240 --start 70 --margin 20`.
