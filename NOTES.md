# Notes

## Open questions
- **Which units can fail?** SPEC.md says "units", but its promise that two idle ports connect only counts middle units. Here a unit of any stage can fail or retire. A port can't dial while its entry unit is out, or be dialed while its exit unit is out, and the promise is for the other ports.
- **Does a failure drop the unit's calls?** Here it drops only those that can't be moved. A retirement drops none.
- **Does a call have to be answered?** Here it doesn't, since the callers are test equipment.

## Rules that must always hold
1. No internal link ever carries two calls, and no port is in two calls.
2. With rearrangement on, and at least as many working middle units as a unit has ports, two idle ports always connect.
3. What I send reaches the other end of my call and nobody else, once and in order, however often the call is moved.
4. A dial moves other calls only if rearrangement is on and that's the only way to fit it. It never drops one.
5. No call crosses a failed unit. A retiring unit takes no new call, and drops none.
6. Only an instructor can change the switch.
