# Reviews

## 2027-01-09, after shifts were added

**No bug was found.**

### What was tried

All of it was called from separate programs that add the package, as a user's would.

- About 900,000 random readings, trials and changes, compared with a new model that only replays stops, in unlimited numbers. They mixed shifts with every other change, on two routes that started with 1 to 300 stops. They had many ties, windows with no limit, and times at the limits of 32 and 64 bits. Every summary, refusal and changed route agreed, in native, `--dev` and JavaScript builds. A changed route was equal to one that was prepared afresh, and a Set found it.
- Times on 10,000 stops and on a million, with ten kinds of window. Short shift trials took at most 0.1 µs or so, and a pair of long rearrangement trials under 1 µs. Three changes in a row to a million indexed stops took under half a second.
- Thirteen of a caller's mistakes, such as a negative travel time, a position out of range and too few legs. Each one panicked.
- README.md's three examples, the demo, and a program with `must not panic` that shifts in a loop.

### For the owner to decide

These look deliberate, but could hurt a user. The likeliest comes first.

1. **Removing no stops overwrites a leg.** On a route of three stops with legs 20, 20, `remove(1, 1, 0)` keeps every stop and leaves the legs 0, 20. That's a handy way to change a leg, and the proofs and tests allow it. But README.md said that an empty stretch panics, so a planner with an off-by-one gets a shorter round and no warning. README.md is corrected. Should it panic instead?
2. **A recommended start can be a huge number that stands for "no limit".** Take README.md's `Stop(0)` at each end, with `Stop(30, opens: 480)` between them. `latest_start` is 9223372036854775777, so comparing it with `Int.max_value()` doesn't show that there's no limit. For `Run(Stop(30, opens: 480))`, `starting_at(latest_start)` fails with `Overflow`, though that start is recommended. If no stop has an opening time, `earliest_start` is -9223372036854775808, which the demo's way of printing a day would take as the time to leave. Should a run say when a side of its range has no limit?
3. **Reversing can call a round feasible when it isn't, if travel differs each way.** Two instant stops A and B are open from 0 to 10. It takes 5 from A to B, and 50 back. `try_reverse` says that B then A is feasible, though it's really 40 late. The ticket asked for this, and README.md warns of it.
4. **A large number that's written for "no limit" blocks a shift.** With `Stop(0, 0, Int.max_value() - 1)` in the stretch, a shift by 1,440 is refused with `Overflow`. Nothing is lost. This follows from the open questions in NOTES.md.

## 2027-01-09, a second look, where the first didn't go

**No bug was found.**

### What was tried

- **Other builds.** 200,000 random changes to pairs of routes that started with up to 600 stops, with times on both sides of the 32-bit limits, were compared with a replay. A release, a plain build, `--min`, `--no-avx512` and WASI all agreed, as did eight tasks at once and a short run that was computed in a `const`. No change altered an earlier copy of its route.
- **Every position.** 762,300 calls in a release, on routes of 1, 2 and 5 stops, with positions from -1 to 6 and at both ends of Int's range, and with 0 to 5 seams. Each panicked just when README.md says that it's a mistake.
- **Getting around the types.** An importer can't write to a route's stops or legs, change an IndexedRoute's `route` behind its index, build a Stop, Run or Route by hand, or decode a Route. A negative travel time inside a list panics.
- **Keys and memory.** A Set of 200,000 nearly equal routes took under 10 µs for each. A million stops took 73 MB, or 185 MB when indexed, as README.md says, and 121 MB with no limits on their windows. Half a million passes of made and refused changes leaked nothing.
- **Growing and shrinking.** Booking 40,000 stops one at a time, or removing them, took 1 to 8 s with six kinds of window. That's linear for each change, as promised.
- **The rest.** The demo's searches, on 3,000 random towns with many ties, always ended and kept each place with its stop and legs. The benchmarks, the package's `stet release` and an importer's `stet prove deps` all ran.

### For the owner to decide

The four above still stand. These are smaller.

1. **A trial between two routes accepts the same route twice.** On README.md's round, `one.try_exchange(2, 3, [15, 12], one, 3, 4, [12, 17])` gives two summaries that are each 2 late. Those are right for two copies, but swapping the same stops within the round gives none. The change can't then be made: it doesn't compile, or it panics in `edit_two`. A planner that draws two rounds at random could meet this. Should README.md say that they must be different rounds?
2. **`swap_tails` isn't made in place.** README.md says under Speed that any change but a shift is. On two rounds of 40,000 stops, swapping just the last stops took 3.9 ms, and exchanging the stops before them took 0.04 ms. That's within the linear time that's promised, so only the sentence is off.
3. **README.md's third example doesn't prove as it stands under `must not panic`.** The prover can't tell the route's size after `move`, so it refuses `try_exchange`. It passes once the caller tests the sizes, so rule 9 in NOTES.md holds, but README.md doesn't mention that.

The gap between a late run and a real clock was tried too. One delay that makes three customers 60, 50 and 60 late is reported as 60 of lateness, with a finish that's 60 before the real one. The owner has already settled that, and README.md says so.
