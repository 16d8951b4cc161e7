# Notes

## Open questions about the spec
- **How much does the plant know in advance?** The spec only says that it schedules "ahead of time". Here it knows the whole trial's weather, so a trial shows the best case. A slow ramp or a long pipe makes the plant heat up earlier, and only a need above the ceiling leaves a substation short. A forecast that is limited, or wrong, would give more shortfalls.
- **What does a substation need in weather that its curve doesn't reach?** Here it needs what the nearest end of the curve says, as with a real controller. That can hide a shortfall, so the command warns when the weather gets colder than a curve goes.
- **Is "how much heat" a temperature?** The spec compares it with one, so here it is a supply temperature in °C, and not a power.

## Rules that must always hold
1. A substation's delay is its pipe length divided by its flow speed, rounded up to whole minutes.
2. The plant's setting never goes below its floor or above its ceiling.
3. The plant's setting never moves further in one hour than the ramp limit allows.
4. A substation is marked underheated exactly when the temperature it receives, which is the plant's setting one delay earlier, is below what it needs.
5. Nobody is left short of heat that the plant could have sent in time.
6. The table of shortfalls agrees with the maps.
7. The same inputs and seed give byte-identical maps.
