# Notes

## Rules that must always hold
1. A substation's delay is its pipe length divided by its flow speed, rounded up to whole minutes.
2. The plant's setting stays between its floor and its ceiling, and never moves further in one hour than the ramp limit allows. That includes its first move from `--start`.
3. A substation is marked underheated exactly when the temperature it receives, which is the plant's setting one delay earlier, is below what it needs.
4. Nobody is short of heat that the plant knew was needed and could still have sent in time, within its floor, ceiling and ramp limit.
5. No setting depends on weather that the plant didn't yet know.
6. A margin never leaves a substation shorter of heat, in any hour, than it is without one.
7. The table agrees with the maps, and so do its causes. A shortfall's three causes are never negative, and add up exactly to it.
8. The same inputs and seed give byte-identical maps.
9. Every label is plainly nearest its own substation's marker. From the label's middle, every other marker, the plant's too, is at least one and a half times as far away. That's measured on the map as it's drawn, to a tenth of a pixel.
10. A run never changes the network file that it was given.

## Other rules

### Input
- A network needs at least one substation, and an unknown field is refused. Names have to differ by more than spacing, invisible characters or how an accent was typed. Case counts as a difference.
- A pipe may be shorter than the straight line to the plant. The map draws every pipe straight.
- `--start` and `--margin` are judged by their values, so a start of 78.500 is taken as 78.5, and 78.505 is refused.
- The ranges only keep the arithmetic safe: 100,000 days, temperatures within ±1,000 °C, climate values up to 100 °C, positions within ±100,000 km, pipes up to 1,000 km, and speeds from 0.001 to 1,000 m/s.

### Weather
- A trial starts at midnight. The outdoor temperature and the plant's setting each change at the top of the hour.
- There's one snap in every five days, and the first reaches the plant on day 1. Each reaches 70% to 100% of `snap_depth_c`, and crosses the map at 8 km/h.
- The weather depends only on the seed, the climate and the position relative to the plant, and each seed keeps its weather from one version to the next.

### The plant
- Without `--start`, the plant's choices begin just early enough to fill the longest pipe, and the first is free of the ramp limit. With it, the first choice is at day 1 00:00.
- A need counts toward the plant's aim until all of its water has left, and one above the ceiling counts as the ceiling.
- A margin also raises the choices before the trial, and those at the floor.
- A need is rounded up to 0.01 °C. A mean setting covers the trial's own hours, and is rounded to the nearest 0.01 °C, with halves going to the warmer, also below zero.

### Maps
- A label goes above, below or to either side of its marker, and keeps that place through the trial. It's left out only if no side has room and keeps rule 9, as when a substation shares its spot with another or with the plant.
- A label's room is estimated for Arial, so in a wider font labels may touch, but markers are always painted over them.
- The background is sampled every 20, 10 or 5 pixels, as its patches need, and is right to within a tenth of `local_spread_c` plus a hundredth of `snap_depth_c`. If the patches are less than 60 pixels apart, or the map is over 1,400 km wide, it can be several degrees off, and the map says that its colors are rough. The needs, the markers and the labels use each substation's exact place.
- Every count of substations on a map has its thousands commas. The table's numbers have none.
- A heading's line that a long seed and all three options would take off the page is squeezed to the map's width.

### The folder
- A run replaces the maps in its folder, and leaves other files alone. A map is any file, except the network file, with a name that some trial would save. A run refuses a folder with maps that it wouldn't replace, and waits for another run that's using the folder, however each spells it.
- The network file can be in the folder, even under the name of a map of a trial of another length. But it's bad input, and no map is written, if it has the name of one of this run's maps, or of an unfinished save such as `.day-001-hour-00.svg.81f18159b6680b57.saving~`. That holds however either path is spelled, and through symbolic and hard links.
- No map is saved through a symbolic link. A network file that's named by a link in the folder, which leads out of it, can't be read, so give its real path.
- A run that's stopped leaves only some maps replaced, and prints no table. Running it again completes them. Maps aren't synced to disk, so a power cut soon after a run can damage them, and the cure is the same.
