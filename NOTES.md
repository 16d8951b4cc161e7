# Notes

## Rules that must always hold
1. A substation's delay is its pipe length divided by its flow speed, rounded up to whole minutes.
2. The plant's setting never goes below its floor or above its ceiling.
3. The plant's setting never moves further in one hour than the ramp limit allows. That includes its first move from `--start`.
4. A substation is marked underheated exactly when the temperature it receives, which is the plant's setting one delay earlier, is below what it needs.
5. Nobody is short of heat that the plant knew was needed and could still have sent in time, within its floor, ceiling and ramp limit.
6. The table of shortfalls agrees with the maps, and so do its causes.
7. The same inputs and seed give byte-identical maps.
8. No setting depends on weather that the plant didn't yet know.
9. A shortfall's three causes are never negative, and add up exactly to it.
10. A margin never leaves a substation shorter of heat, in any hour, than it is without one.
11. Every label on a map is plainly nearest its own substation's marker. From the label's middle, every other marker, the plant's too, is at least one and a half times as far away.
12. A run never changes the network file that it was given.

## Other rules
- A trial starts at midnight. The plant's setting and the outdoor temperature each change at the top of the hour.
- A substation is underheated in an hour if it's short in any minute of it. The hour's shortfall is its need less the coolest water that arrived.
- Without `--start`, the plant's choices begin early enough to fill the longest pipe before the trial, and the first is free of the ramp limit. With it, every pipe is full of that setting, and the first choice is at day 1 00:00.
- With `--forecast HOURS`, the plant knows the needs of the hour that it's choosing for and the next HOURS, and always the trial's first. It expects the last known needs to hold until the trial ends. It never plans for the hours after the trial, so its last settings may fall.
- Each hour the plant aims for the coolest setting, not below its floor, from which it could ramp to every known or expected need whose water leaves in that hour or later. A need above the ceiling counts as the ceiling, and one whose water has only partly left still counts. It moves as near to that aim as the ramp limit allows.
- With `--margin DEGREES`, each setting that the plant chooses, also before the trial and at its floor, is DEGREES hotter than in the same run without it, but never above the ceiling. The water that `--start` leaves in the pipes gets no margin, and the plant ramps from it at its limit until it has the whole margin.
- Causes are worked out for each substation and hour, and the table adds them up. By ceiling, By start and the best case are worked out without the margin. The causes, the mean settings and the best case's line are shown whenever a forecast, a start or a margin is given, even if it changes nothing.
- `--start` and `--margin` are judged by their values, so a start of 78.500 is taken as 78.5, and 78.505 is refused.
- A mean setting covers the trial's own hours. It's rounded to 0.01 °C, with halves going to the warmer, also below zero.
- The command warns when the weather gets colder than a substation's curve goes, but not when it gets warmer.
- There's one snap in every five days, and the first reaches the plant on day 1. Each reaches 70% to 100% of `snap_depth_c`, and crosses the map at 8 km/h.
- The weather depends only on the seed, the climate and the position relative to the plant. More days, more substations, a forecast, a start or a margin don't change it, and each seed keeps its weather from one version to the next.
- A network needs at least one substation, and names have to differ by more than spacing, invisible characters or how an accent was typed. Case counts as a difference. An unknown field is refused.
- A pipe may be shorter than the straight line to the plant. The map draws every pipe straight.
- The ranges only keep the arithmetic safe: 100,000 days, temperatures within ±1,000 °C, climate values up to 100 °C, positions within ±100,000 km, pipes up to 1,000 km, and speeds from 0.001 to 1,000 m/s.
- A run replaces the maps in its folder, and leaves other files alone. A map is any file with a name that some trial would save, except the network file, which may be named like a map of a trial of another length. A run refuses a folder with maps that it wouldn't replace, and waits for another run that's using the folder, however each spells it.
- A hard link to the network file counts as the network file. A network file that's in the folder under a name like an unfinished save's, such as `.day-001-hour-00.svg.81f18159b6680b57.saving~`, is also bad input, since saving a map could remove it.
- No map is saved through a symbolic link. A network file that's named by a link in the folder, which leads out of it, can't be read, so give its real path.
- A run that's stopped leaves only some maps replaced, and prints no table. Running it again completes them. Maps aren't synced to disk, so a power cut soon after a run can damage them, and the cure is the same.
- The map's background is sampled every 20, 10 or 5 pixels, as its patches need. If they're less than 60 pixels apart, or the map is over 1,400 km wide, the colors can be several degrees off, and the map says that they're rough. The needs, the markers and the labels use each substation's exact place.
- Every count of substations on a map has its thousands commas. The table's numbers have none.
- A heading's line that a long seed and all three options would take off the page is squeezed to the map's width.
- Rule 11 is measured on the map as it's drawn, to a tenth of a pixel, so a substation that shares its spot with another or with the plant has no label.
- A label's room is estimated for Arial, so in a wider font labels may touch, but markers are always painted over them. Each marker has a tooltip with its name, its need and what it received.
