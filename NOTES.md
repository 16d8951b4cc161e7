# Notes

## Open questions about the spec
- **How much does the plant know in advance?** The spec only says that it schedules "ahead of time". Here it knows the whole trial's weather, so a trial shows the best case. A slow ramp or a long pipe makes the plant heat up earlier, and only a need above the ceiling leaves a substation short. **So pipe lengths, flow speeds and the ramp limit never change a shortfall:** examples/town.json has the same ones with a ramp of 0 and pipes of 1,000 km. A forecast that is limited, or wrong, or a fixed setting at the trial's start, would make them count.
- **What does a substation need in weather that its curve doesn't reach?** Here it needs what the nearest end of the curve says, as with a real controller. That can hide a shortfall, so the command warns when the weather gets colder than a curve goes. It doesn't warn past the warm end, where a curve that stops above the ceiling is marked short in even the mildest hour. It could warn there too, or extend the curve's line.
- **Is "how much heat" a temperature?** The spec compares it with one, so here it is a supply temperature in °C, and not a power.
- **May the weather of today's seeds change?** One random number chooses both the snaps' heading and how fast the first snap falls, from 14 to 20 hours. So no seed has a first snap that heads south and falls in less than 18. Later snaps aren't tied to the heading. Drawing the two apart is a small change, but every seed would then give a different table.
- **Should a folder of maps outlast a power cut or a stopped run?** Here it needn't, since running again repairs it. But a stopped run leaves its maps mixed with the earlier trial's, and nothing in the folder says so. Syncing each map would nearly double a run's time, and replacing them all at once would take room for both trials.

## Rules that must always hold
1. A substation's delay is its pipe length divided by its flow speed, rounded up to whole minutes.
2. The plant's setting never goes below its floor or above its ceiling.
3. The plant's setting never moves further in one hour than the ramp limit allows.
4. A substation is marked underheated exactly when the temperature it receives, which is the plant's setting one delay earlier, is below what it needs.
5. Nobody is left short of heat that the plant could have sent in time.
6. The table of shortfalls agrees with the maps.
7. The same inputs and seed give byte-identical maps.

## Other rules
- A trial starts at midnight. The plant's setting and the outdoor temperature each change at the top of the hour.
- A substation is underheated in an hour if it's short in any minute of it. The hour's shortfall is its need less the coolest water that arrived.
- The schedule starts early enough to fill the longest pipe before the trial, at whatever setting suits it. It doesn't plan for the hours after the trial, so its last settings may fall.
- There's one snap in every five days, and the first reaches the plant on day 1. Each reaches 70% to 100% of `snap_depth_c`, and crosses the map at 8 km/h.
- The weather depends only on the seed, the climate and the position relative to the plant. More days or more substations don't change it.
- A network needs at least one substation, and names have to differ by more than spacing, invisible characters or how an accent was typed. Case counts as a difference. An unknown field is refused.
- A pipe may be shorter than the straight line to the plant. The map draws every pipe straight.
- The ranges only keep the arithmetic safe: 100,000 days, temperatures within ±1,000 °C, climate values up to 100 °C, positions within ±100,000 km, pipes up to 1,000 km, and speeds from 0.001 to 1,000 m/s.
- A run replaces the maps in its folder, and leaves other files alone. A map is any file with a name that some trial would save, even if it's the network file. A run refuses a folder with maps that it wouldn't replace, and waits for another run that's using the folder.
- A run that's stopped leaves only some maps replaced, and prints no table. Running it again completes them. Maps aren't synced to disk, so a power cut soon after a run can damage them, and the cure is the same.
- The map's background is sampled every 20, 10 or 5 pixels, as its patches need. If they're less than 60 pixels apart, or the map is over 1,400 km wide, the colors can be several degrees off, and the map says that they're rough. The needs, the markers and the labels use each substation's exact place.
- A label that has no room on the map is left out. The room is estimated for Arial, so in a wider font labels may touch, but markers are always painted over them. Each marker has a tooltip with its name, its need and what it received.
