# Reviews

## 2027-01-09, after shifts were added

**No bug was found.**

### What was tried

All of it was called from separate programs that add the package, as a user's would.

- About 900,000 random readings, trials and changes, compared with a new model that only replays stops, in unlimited numbers. They mixed shifts with every other change, on two routes that started with 1 to 300 stops. They had many ties, windows with no limit, and times at the limits of 32 and 64 bits. Every summary, refusal and changed route agreed, in native, `--dev` and JavaScript builds. A changed route was equal to one that was prepared afresh, and a Set found it.
- Times on 10,000 stops and on a million, with ten kinds of window. Short shift trials took at most 0.1 µs or so, and a pair of long rearrangement trials under 1 µs. Three changes in a row to a million indexed stops took under half a second.
- Thirteen of a caller's mistakes, such as a negative travel time, a position out of range and too few legs. Each one panicked.
- README.md's three examples, the demo, and a program with `must not panic` that shifts in a loop.

### For the owner to decide

These look deliberate, but could hurt a user. The likeliest comes first.

1. **Removing no stops overwrites a leg.** On a route of three stops with legs 20, 20, `remove(1, 1, 0)` keeps every stop and leaves the legs 0, 20. That's a handy way to change a leg, and the proofs and tests allow it. But README.md said that an empty stretch panics, so a planner with an off-by-one gets a shorter round and no warning. README.md is corrected. Should it panic instead?
2. **A recommended start can be a huge number that stands for "no limit".** Take README.md's `Stop(0)` at each end, with `Stop(30, opens: 480)` between them. `latest_start` is 9223372036854775777, so comparing it with `Int.max_value()` doesn't show that there's no limit. For `Run(Stop(30, opens: 480))`, `starting_at(latest_start)` fails with `Overflow`, though that start is recommended. If no stop has an opening time, `earliest_start` is -9223372036854775808, which the demo's way of printing a day would take as the time to leave. Should a run say when a side of its range has no limit?
3. **Reversing can call a round feasible when it isn't, if travel differs each way.** Two instant stops A and B are open from 0 to 10. It takes 5 from A to B, and 50 back. `try_reverse` says that B then A is feasible, though it's really 40 late. The ticket asked for this, and README.md warns of it.
4. **A large number that's written for "no limit" blocks a shift.** With `Stop(0, 0, Int.max_value() - 1)` in the stretch, a shift by 1,440 is refused with `Overflow`. Nothing is lost. This follows from the open questions in NOTES.md.
