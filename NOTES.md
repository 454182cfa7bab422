# Notes

## Open questions about the spec

None.

## Rules that must always hold

1. Three runs join to the same summary in either grouping.
2. A run is called feasible exactly when some start time meets every window.
3. Any start in the recommended range achieves the duration that the summary reports, and no start that meets every window does better.
4. The waiting and the lateness that are reported are unavoidable: every start has at least that much, and a recommended start has just that much.
5. A reading or a trial gives just the summary that those stops and legs would have if prepared afresh, whatever changes came before. Making a change gives the summary that its trial did, and is refused just when its trial is.
6. No total is ever wrong because it's large. A call is refused as too large exactly when a summary that it gives doesn't fit, so a stretch that's too large backwards makes nothing else fail. For a shift, that includes each shifted window, which is the summary of its one stop.
7. A rearrangement never loses, repeats or alters a stop. A refused change leaves every route as it was, both of them if there are two.
8. Reading a stretch or trying a rearrangement takes at most logarithmic time, and making one at most linear time. A planner who uses neither pays nothing for them, in time or in memory.
9. A program that says `must not panic` or `must terminate` can make every call.
10. A shift never changes the order of the stops, a duration, a leg, or a window outside its stretch.
11. Shifting a stretch, and then shifting it back by as much, leaves a round that's equal to the one before.
12. Trying a shift takes at most time in proportion to the stretch's length, and making one in proportion to the round's size, whether or not its stretches are prepared.
13. If a run's duration, its lateness and every limit that its windows have are within 10^18 of zero, it says that it has no earliest start exactly when none of its stops has an opening time, and no latest exactly when none has a closing time. Asking takes constant time, and a summary is still just its five numbers.

## Other rules

- Times may be negative, and durations and travel times may be 0.
- Two routes are equal exactly when their stops and legs are, whatever changes led to them, so a route can be a key in a Map or a Set.
- A late stop begins as its window closes, and the time won back there counts as lateness once. So three instant visits with no travel, in the windows 100 to 100, 0 to 0 and 50 to 200, report 50 of waiting and a finish at 50.
- The "shortest" duration is among the starts that meet every window. For a run that isn't feasible, it's among all starts, with time won back.
- A rearrangement takes one travel time for each seam, and never one that's ignored. Every other leg stays with its two stops.
- A rearrangement that leaves lateness is allowed, and so is reversing a stretch of one stop, which only changes the legs on either side of it.
- A shift goes by positions alone, so shifting the first stop doesn't shift the last, even if they're the same depot. A shift that leaves lateness is allowed, and so is a shift of 0.
- `opens` at the bottom of Int's range, or `closes` at the top, counts as no limit, whether it was left out or written. Any other number is a limit, even if it was only written to be very large, so it can get a shift refused though the whole round's totals would fit.
