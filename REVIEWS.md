# Reviews

## 2027-01-07, second review, of b609d95

**Two small bugs, and no wrong number in a table, a schedule or a tooltip.** "The town" is `examples/town.json --seed 7`.

### Bugs
1. **A map can show one substation's name over another's marker.**
   - Input: add these two to the end of the town's substations, run `--days 1`, and open day-001-hour-23.svg.
     ```json
     {"name": "Dairy", "x_m": 2600, "y_m": 1900, "pipe_m": 3500, "flow_m_per_s": 1, "needs": [{"outdoor_c": -40, "supply_c": 80}]},
     {"name": "Foundry", "x_m": 3570, "y_m": 1030, "pipe_m": 4000, "flow_m_per_s": 1, "needs": [{"outdoor_c": -40, "supply_c": 120}]}
     ```
   - Right answer: Hospital's label reads as belonging to Hospital's marker, or is left out, as NOTES.md allows. The map is there to show who is short, and Hospital never is. Foundry is 15 °C short all day.
   - What it did: Hospital's label is directly above Foundry's red triangle, just as North Heights' and Riverside's are above their own. Foundry has no label, and Hospital's own circle is 54 pixels to the left of the label's middle. So the triangle reads as Hospital's, though the label is black, and the heading and the tooltips are right.
   - It happens by chance too. Of 100 random networks of each size, a label was moved to the side and directly above or below another, unlabeled marker in none with 12 substations, 11 with 30, and 65 with 60.
2. **An `--out` that ends in `/.` is refused, though it's a folder that can be written.**
   - Input: the town with `--days 1 --out maps/.`, whether or not maps exists. A script gets such a path from `--out "$PWD/$(dirname town.json)"`.
   - Right answer: 24 maps, the table and exit 0, as with `--out .`, `maps/`, `maps/./` and `maps/..`. README.md keeps exit 3 for output that couldn't be written.
   - What it did: no maps, no table, exit 3, and a message that doesn't name the folder: `"(an invalid path, such as one with a name that's empty, . or .., or contains a slash)": the path or the operation is invalid`.

### What I tried
- The trial of 100,000 days with all three options, which the last review left out. It passed in 19 minutes.
- About 55 spellings of the two paths, options in other orders and repeated, and 40 odd values and names in the network file.
- The weather by itself. Over 800 days the patches didn't repeat, along lines of 320 km or more they had no jumps, and cold patches were 11 km apart for a `patch_m` of 12,000. Across 65 seeds, no two snaps were the same, and each reached 70% to 100% of its depth.
- The background against the true weather, at the coarsest scale that isn't called rough. It was at most 1.55 °C off where README.md allows 1.8.
- The town with 30 seeds. Shuffling or doubling the substations, or moving the network to national grid coordinates, changed no row. A longer forecast or a larger margin never raised By forecast.
- Five signals, closed outputs, a disk that's full or fails in the middle of a map, a kill just before a rename, limits on files, another locale and time zone, and a folder that's moved or removed during a run.
- Size: 40,000 substations in grid order (5 s), curves of 6,000 points (under 1 s), a nearly stagnant pipe among 5,000 (1 s), and the finest background for 30 days (10 s and 247 MB).

### For the owner to decide
The last review's six questions still stand. These are new:

1. **A curve that ends too soon on the warm side brings no warning,** as NOTES.md says, but it changes the results. End Brickworks' curve at 94.72 °C for -10 °C on that side, and run `--days 5 --start 85`. Its By start goes from 26.43 to 56.94, and the mean setting from 96.37 to 99.61 °C. A level end may be meant, so should this warn?
2. **Positions in the wrong units or from the wrong origin bring no warning.** Give the town's as longitude and latitude, and run `--days 5`. Every substation gets the plant's weather, and Airport's 0.27 degree-hours become 12.85. Move only the plant to (385000, 6672000), and pipes of under 8 km serve substations 6,700 km away. Only the maps give either away. Should pipes far longer or shorter than their straight lines bring a warning? This goes with the last review's third question.
3. **A run doesn't notice that its folder was replaced.** Suspend the town's run of 100 days, remove its folder, run another seed into the same path, and resume the first. Both print a table and exit 0, and the folder had 1,744 maps of one seed and 656 of the other. I only got this with a suspended run. Should the first run fail?

## 2027-01-07, of b045d93 (with `--margin`)

**No bug found.**

### What I tried
- 2,000 random trials through the built program, against a minute-by-minute model that I wrote for this review. They mixed all three options, ramps of 0, a floor equal to the ceiling, settings below zero, delays on and just past the hour, and pipes that take longer than the trial. Every setting, marker, tooltip, table cell and mean agreed, and every map was well-formed XML.
- 30 spellings and edges of `--margin`, a few of `--start` and `--forecast`, and network files that were cut short, doubled, in other encodings, or had repeated fields or huge numbers. Each was read by its value, or refused with exit 2.
- Names with markup, control characters, other scripts and look-alikes.
- Links, folders and pipes under a map's name, a network from a pipe, the program piped into itself, a full standard output, four runs into one folder, killed runs, and a reader, a writer and a lock that each stalled for two minutes.
- Size: 400,000 substations for a day (26 s), 5,000 for 30 days (5 s), the town for 1,000 days (16 s), a delay of 32 years (3 s), and a folder of 2.4 million files (1 s). I didn't rerun the trial of 100,000 days.
- The weather over 600 days, which stayed within its climate and moved at most 2.83 °C in an hour at the labeled substations. I also looked at sparse and crowded maps in a browser.

### For the owner to decide
These all do what README.md or NOTES.md says, but could mislead an engineer. The most likely comes first. "The town" is `examples/town.json --seed 7`.

1. **Nothing in the output says when a limit holds a margin back.** For the town with `--days 1 --start 75`, adding `--margin 20` raises the mean setting by just 0.07 °C, yet every heading says `margin 20.00 °C`. This goes with the open question in NOTES.md. I agree that the limits should win. Should a run warn when they do?
2. **With a forecast or a start, the gap between the two means isn't the margin's cost.** The ticket and README.md say that the means show that cost, but the best case also lacks the other options. The town with `--days 5 --forecast 2 --margin 2` prints 97.35 against 96.48, a gap of 0.87 °C, where the margin adds 1.19. With `--days 2 --start 75 --margin 2` it prints 99.06 against 102.67, as if the margin saved heat. Should the mean without the margin be shown too?
3. **Pipe lengths typed in kilometers are accepted without a warning,** since a pipe may be shorter than the straight line. Divide the town's `pipe_m` by 1,000 and run `--days 5 --forecast 2`. Brickworks, 4.8 km away, gets a delay of 1 minute, and its By forecast drops from 25.64 to 5.57. Should such a pipe bring a warning?
4. **A short trial with long pipes understates the mean setting,** because the plant cools once the trial's last water has left. Take one substation that always needs 90 °C, 10 hours away, with a floor of 60, a ramp of 5 and `--margin 0`. Both means are 80.63 °C for one day, and 88.13 for five. Only NOTES.md mentions the fall. Should README.md warn against comparing means between trials of different lengths?
5. **The warning that a curve ends too soon is only on standard error.** End Brickworks' curve at 94.72 °C for -10 °C, and run `--days 5`. Its 370.08 degree-hours become 0.00, and neither a saved table nor the maps show why. Should they carry the warning?
6. **A network file that's in `--out` under a map's name is overwritten,** with exit 0. It takes a name such as day-001-hour-00.svg, so it's unlikely. Should the run refuse?

A killed run still leaves its maps mixed with the last trial's, which the owner has already accepted.
