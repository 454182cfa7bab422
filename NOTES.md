# Notes

## Rules that must always hold

1. Three runs join to the same summary in either grouping.
2. A run is called feasible exactly when some start time meets every window.
3. Any start in the recommended range achieves just the duration, waiting and lateness that the summary reports, and no start has less of any of them.
4. If a run's duration, its lateness and every limit that its windows have are within 10^18 of zero, it says that it has no earliest start exactly when none of its stops has an opening time, and no latest exactly when none has a closing time. Asking takes constant time.
5. A reading or a trial gives just the summary that those stops and legs would have if prepared afresh, whatever changes came before. Making a change gives the summary that its trial did, and is refused just when its trial is.
6. A change does only what it was asked to. A rearrangement never loses, repeats or alters a stop, and a shift never changes the order of the stops, a duration, a leg, or a window outside its stretch. A refused change leaves every route as it was, both of them if there are two.
7. Shifting a stretch, and then shifting it back by as much, leaves a route that's equal to the one before.
8. No total is ever wrong because it's large. A call is refused as too large exactly when a summary that it gives doesn't fit, so a stretch that's too large backwards makes nothing else fail. For a shift, that includes each shifted window, which is the summary of its one stop.
9. Reading a stretch or trying a rearrangement takes at most logarithmic time, and trying a shift takes at most time in proportion to its stretch's length. Making either change takes at most linear time, on any route. A planner who neither reads nor rearranges stretches pays nothing for them, in time or in memory.
10. A program that says `must not panic` or `must terminate` can make every call.

## Other rules

- Times may be negative, and durations and travel times may be 0.
- The "shortest" duration is among the starts that meet every window. For a run that isn't feasible, it's among all starts, with time won back.
- Reversing a stretch of one stop is allowed, and only changes the legs on either side of it.
- A shift goes by positions alone, so shifting the first stop doesn't shift the last, even if they're the same depot.
- `opens` at the bottom of Int's range, or `closes` at the top, counts as no limit, whether it was left out or written. Any other number is a limit, even if it was only written to be very large, so it can get a shift refused though the whole route's totals would fit.
