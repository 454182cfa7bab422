# Notes

## Open questions about the spec

- **How does a run that can't be on time go on after a late stop?** The spec speaks of time that "would have to be won back". So a late stop is taken to begin as its window closes, and the time won back there counts as lateness once, and isn't passed on to later stops. It isn't taken off the duration. So a late run's duration, waiting and finish aren't what a real clock would show. Three instant visits with no travel, in the windows 100 to 100, 0 to 0 and 50 to 200, report 50 of waiting and a finish at 50, though someone who started at 100 and ran late would be done at 100, with no waiting. The other reading, in which a delay makes every later stop late too, has no summary of a fixed size. Both agree on which runs are feasible, and on every start that meets all the windows.
- **"Shortest" among which starts?** Among those that meet every window. A planner who really turned up late could skip some waiting, and that doesn't count. For a run that isn't feasible, it's the shortest among all starts, with time won back as above.

## Rules that must always hold

1. Three runs join to the same summary in either grouping.
2. A run is called feasible exactly when some start time meets every window.
3. Any start in the recommended range achieves the duration that the summary reports, and no start that meets every window does better.
4. The waiting and the lateness that are reported are unavoidable: every start has at least that much, and a recommended start has just that much.
5. Trying a change on a prepared route gives the summary that the changed route really has.
6. No total is ever wrong because it's large. One that doesn't fit is refused, and a refused change leaves its route as it was.
7. A program that says `must not panic` or `must terminate` can make every call.

## Other rules

- Times may be negative, and durations and travel times may be 0.
- Two routes are equal exactly when their stops and legs are, whatever changes led to them, so a route can be a key in a Map or a Set.
