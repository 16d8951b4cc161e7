# Reviews

## 2027-01-07, of b045d93 (with `--margin`)

**No bug found.**

### What I tried
- 2,000 random trials through the built program, against a minute-by-minute model that I wrote for this review. They mixed all three options, ramps of 0, a floor equal to the ceiling, settings below zero, delays on and just past the hour, and pipes that take longer than the trial. Every setting, marker, tooltip, table cell and mean agreed, and every map was well-formed XML.
- 30 spellings and edges of `--margin`, a few of `--start` and `--forecast`, and network files that were cut short, doubled, in other encodings, or had repeated fields or huge numbers. Each was read by its value, or refused with exit 2.
- Names with markup, control characters, other scripts and look-alikes.
- Links, folders and pipes under a map's name, a network from a pipe, the program piped into itself, a full standard output, four runs into one folder, killed runs, and a reader, a writer and a lock that each stalled for two minutes.
- Size: 400,000 substations for a day (26 s), 5,000 for 30 days (5 s), the town for 1,000 days (16 s), a delay of 32 years (3 s), and a folder of 2.4 million files (1 s). I didn't rerun the trial of 100,000 days.
- The weather over 600 days, which stayed within its climate and moved at most 2.83 °C in an hour at the labeled substations. I also looked at sparse and crowded maps in a browser.

### For the owner to decide
These all do what README.md or NOTES.md says, but could mislead an engineer. The most likely comes first. "The town" is `examples/town.json --seed 7`.

1. **Nothing in the output says when a limit holds a margin back.** For the town with `--days 1 --start 75`, adding `--margin 20` raises the mean setting by just 0.07 °C, yet every heading says `margin 20.00 °C`. This goes with the open question in NOTES.md. I agree that the limits should win. Should a run warn when they do?
2. **With a forecast or a start, the gap between the two means isn't the margin's cost.** The ticket and README.md say that the means show that cost, but the best case also lacks the other options. The town with `--days 5 --forecast 2 --margin 2` prints 97.35 against 96.48, a gap of 0.87 °C, where the margin adds 1.19. With `--days 2 --start 75 --margin 2` it prints 99.06 against 102.67, as if the margin saved heat. Should the mean without the margin be shown too?
3. **Pipe lengths typed in kilometers are accepted without a warning,** since a pipe may be shorter than the straight line. Divide the town's `pipe_m` by 1,000 and run `--days 5 --forecast 2`. Brickworks, 4.8 km away, gets a delay of 1 minute, and its By forecast drops from 25.64 to 5.57. Should such a pipe bring a warning?
4. **A short trial with long pipes understates the mean setting,** because the plant cools once the trial's last water has left. Take one substation that always needs 90 °C, 10 hours away, with a floor of 60, a ramp of 5 and `--margin 0`. Both means are 80.63 °C for one day, and 88.13 for five. Only NOTES.md mentions the fall. Should README.md warn against comparing means between trials of different lengths?
5. **The warning that a curve ends too soon is only on standard error.** End Brickworks' curve at 94.72 °C for -10 °C, and run `--days 5`. Its 370.08 degree-hours become 0.00, and neither a saved table nor the maps show why. Should they carry the warning?
6. **A network file that's in `--out` under a map's name is overwritten,** with exit 0. It takes a name such as day-001-hour-00.svg, so it's unlikely. Should the run refuse?

A killed run still leaves its maps mixed with the last trial's, which the owner has already accepted.
