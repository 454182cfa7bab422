# time_windows

This is a Stet package for programs that plan rounds and appointments. You give it the stops of a round, each with a duration and a window of time in which it may begin, and the travel times between them. It tells you how long the round takes, how much of that is waiting, how late it has to be, and the earliest and latest of the best times to leave.

A planner tries thousands of changes to a round, and has to judge each one quickly. This package gives those five answers for a change without going through the whole round again. It doesn't search for a good round itself, and it knows nothing about places or maps.

This page uses a few words in a fixed way:

- A **route** is a list of stops in the order that they're visited. A **round** is the same thing, and the package calls it a `Route`.
- A **leg** is the travel time from one stop to the next.
- A **run**, or **summary**, holds the five answers for some stops, as whole numbers. It's **feasible** if some start meets every window.
- A **stretch** is one or more consecutive stops of a route, written `stops[from..to]`. That includes `from` and leaves out `to`, and positions count from 0.
- A **trial** is a call whose name begins with `try_`. It gives the summary that a route would have after a change, and changes nothing. The call of the same name without `try_` makes the change.

## Getting started

You need `stet` on your PATH. Make a program outside this folder, and add the package to it, putting this folder's path in the last line.

```sh
stet new planner tool empty
cd planner
stet add PATH/TO/THIS/FOLDER local/time_windows
```

Replace the program's src/main.stet with this example, which tries a visit to a school, and books it if it fits.

```stet
import local/time_windows { Route, Run, Stop }

fn main() {
  // Times are in minutes after midnight here, but any unit will do.
  depot = Stop(0, opens: 420, closes: 1020)
  bakery = Stop(45, opens: 480, closes: 570)
  school = Stop(60, opens: 660, closes: 720)

  // It takes 30 minutes to get from the bakery to the school.
  run = Run(bakery).join(30, Run(school))
  Console.print("{run.duration} {run.waiting} {run.latest_start}")  // 150 15 570

  // Prepare a route once, and then try changes to it. Here the school goes before stop 2.
  var route = Route([depot, bakery, depot], [20, 20])
  if route.try_insert(2, 30, school, 25).is_feasible() { route.insert(2, 30, school, 25) }
  Console.print("{route.summary().duration}")  // 195
}
```

Now `stet run` prints the two lines below. The bakery and then the school take 150 minutes, of which 15 are waiting, and it's best to reach the bakery no later than minute 570, which is 09:30. The whole route, from the depot and back, takes 195 minutes.

```text
150 15 570
195
```

The other examples on this page run in the same way, and their comments show what they print.

The demo is a small planner to start from. It books each of a plumber's calls where it fits best, and then improves two routes by rearranging them. To see it, run `stet run demo/main.stet` in this folder.

## Runs

A run starts on arrival at its first stop, and ends when its last stop is done. Two runs join into one in constant time. An early arrival waits. A late one is taken to begin as the window closes, and the time that's won back counts as lateness, once. Later stops go on from that earlier time, so where there's lateness, the duration, waiting and finish can differ from a real clock's.

| Field | Meaning |
|-|-|
| `duration` | The shortest that the run can take, counting visits, travel and waiting. Lateness isn't taken off it. |
| `waiting` | The waiting that no start avoids. |
| `lateness` | The least time that would have to be won back to meet every window. |
| `earliest_start`, `latest_start` | The recommended range, including both ends. An earlier start adds waiting, and a later one adds lateness. A side with no limit holds a huge number that isn't a time. |

| Call | What it gives |
|-|-|
| `Stop(duration, opens, closes)` | A stop that may begin from `opens` to `closes`, including both. Leave either out, and it's that end of Int's range. |
| `Run(stop)` | The run of one stop. |
| `Run.of_stops(stops, legs)` | The run of several, where `legs[i]` is the travel time from stop i to the next. |
| `run.join(travel, next)` | This run, then the travel, then the next run. |
| `run.is_feasible()` | Whether some start meets every window. |
| `run.has_earliest_start()`, `run.has_latest_start()` | Whether the recommended range has a limit on that side. |
| `run.starting_at(start)` | The duration, waiting, lateness and finish for any one start. |

## Choosing a time to leave

A run has no earliest start if none of its stops has an opening time, and no latest start if none has a closing time. That goes for every run, feasible or not, whether it was joined, read from a route or given by a trial. So ask before you use either number as a time.

```stet
import local/time_windows { Route, Run, Stop }

// The earliest recommended start, or else the latest. If there's neither, any time is as good.
fn time_to_leave(run: Run, usual: Int) -> Int {
  if run.has_earliest_start() { return run.earliest_start }
  if run.has_latest_start() { return run.latest_start }
  usual
}

fn main() {
  // There's no depot, so each route has a stop with no window at each end.
  opening = Route([Stop(0), Stop(30, opens: 480), Stop(0)], [0, 0]).summary()
  deadline = Route([Stop(0), Stop(30, closes: 600), Stop(0)], [0, 0]).summary()
  any_time = Route([Stop(0), Stop(30), Stop(0)], [0, 0]).summary()

  Console.print("{time_to_leave(opening, 540)} {opening.has_latest_start()}")  // 480 false
  Console.print("{time_to_leave(deadline, 540)} {deadline.has_earliest_start()}")  // 600 false
  Console.print("{time_to_leave(any_time, 540)}")  // 540
}
```

The rule goes by the numbers alone: there's no earliest start if `earliest_start` is below -4 × 10^18, and no latest if `latest_start` is above 4 × 10^18. That's exact whenever the run's duration, its lateness and every limit that its windows have are within 10^18 of zero, inclusive. Beyond that it can be wrong either way. A stop that closes at 5 × 10^18 seems to have no latest start, and two stops with no windows that are 6 × 10^18 apart seem to have one.

## Routes

`Route(stops, legs)` prepares the run of every beginning and ending of a route, which is what makes its trials quick. Stops are added and removed between its first and last. If you have no depot, put a `Stop(0)` at each end, with no travel to or from it.

| Call | What it gives |
|-|-|
| `summary()`, `beginning(to)`, `ending(from)` | The run of all the stops, of `stops[..to]` or of `stops[from..]`. |
| `try_insert(at, travel_in, stop, travel_out)` | The run with a stop inserted before `stops[at]`. |
| `try_remove(from, to, travel)` | The run without `stops[from..to]`. |
| `try_replace(from, to, travel_in, run, travel_out)` | The run with another run in place of `stops[from..to]`. |
| `insert(…)`, `remove(…)`, `replace(from, to, stops, legs)` | These make the change. For `replace`, `legs` has the travel into, between and out of the new stops. |

## Shifting windows

A shift moves the windows of any stretch, which may have the route's first and last stops. Every leg stays, so it takes no travel times.

```stet
import local/time_windows { Route, Stop }

fn main() {
  depot = Stop(0, 0, 300)
  (a, b, c, e) = (Stop(10, 20, 40), Stop(10, 100, 120), Stop(10, 50, 70), Stop(10, 130, 200))
  var today = Route([depot, a, b, c, e, depot], [10, 11, 12, 13, 14])

  // The customer at c asks for 70 minutes later.
  if today.try_shift(3, 4, 70).is_feasible() { today.shift(3, 4, 70) }
  Console.print("{today.stops[3].opens} {today.summary().duration}")  // 120 139

  // The same route is wanted again on the next day, which is 1,440 minutes later.
  var tomorrow = copy today
  tomorrow.shift(0, tomorrow.stops.size, 1440)
  Console.print("{today.summary().latest_start} {tomorrow.summary().latest_start}")  // 30 1470
}
```

| Call | What it does |
|-|-|
| `try_shift(from, to, offset)` | Gives the run with each window in `stops[from..to]` later by `offset`, or earlier if that's negative. |
| `shift(from, to, offset)` | Makes that change, even if it leaves lateness. |

A side of a window that has no limit still has none after a shift, so `Stop(0)` stays as it is. An IndexedRoute has `shift` too, which is tried with `.route.try_shift`.

## Rearranging stretches

To read or rearrange stretches, prepare them first with `IndexedRoute(route)`. That adds an index of them, and a route that has none is called plain.

```stet
import local/time_windows { IndexedRoute, Route, Stop }

fn main() {
  depot = Stop(0, 0, 300)
  (a, b, c, e) = (Stop(10, 20, 40), Stop(10, 100, 120), Stop(10, 50, 70), Stop(10, 130, 200))
  var one = IndexedRoute(Route([depot, a, b, c, e, depot], [10, 11, 12, 13, 14]))
  Console.print("{one.stretch(1, 4).lateness} {one.stretch_backwards(1, 4).lateness}")  // 52 81

  // Move c to before b. It takes 15 from a to c, 16 from c to b, and 17 from b to e.
  if one.try_move(3, 4, 2, [15, 16, 17]).is_feasible() { one.move(3, 4, 2, [15, 16, 17]) }
  Console.print("{one.route.summary().duration}")  // 124

  // Give b to an empty route. It takes 13 from c to e, and 20 each way between the depot and b.
  var two = IndexedRoute(Route([depot, depot], [0]))
  if one.size() < 5 or two.size() < 2 { return }  // This is only needed under `must not panic`.
  (shorter, longer) = one.try_exchange(3, 4, [13], two, 1, 1, [20, 20])
  if shorter.is_feasible() and longer.is_feasible() {
    one.exchange(3, 4, [13], edit two, 1, 1, [20, 20])
  }

  Console.print("{one.size()} {two.size()}")  // 5 3
}
```

| Call | What it gives |
|-|-|
| `stretch(from, to)` | The run of `stops[from..to]`, which may have the route's first and last stops. |
| `stretch_backwards(from, to)` | The run of those stops in the opposite order, with the same legs between them. **This suits only travel that takes as long each way,** and so does reversing. |
| `route`, `size()` | The Route, to read and to try its own changes on, and the number of its stops. |
| `insert(…)`, `remove(…)`, `replace(…)`, `shift(…)` | These make a Route's changes. Every change keeps the stretches up to date. |

Each of these five makes a change, even one that leaves lateness. With `try_` before its name, it changes nothing and gives the changed route's summary, or a pair of them for two routes.

| Call | What it does |
|-|-|
| `move(from, to, before, seams)` | Moves a stretch, earlier or later, to before the stop that's now `stops[before]`. There are three seams. |
| `swap(from, to, other_from, other_to, seams)` | Swaps two stretches, given in either order. There are three seams if they're next to each other, and otherwise four. |
| `reverse(from, to, travel_in, travel_out)` | Reverses a stretch, as `stretch_backwards` reads it. |
| `exchange(from, to, seams, edit other, other_from, other_to, other_seams)` | Exchanges a stretch of each route. One of the two may be empty, with `from == to`. A route has two seams if it gets any stops, and otherwise one. |
| `swap_tails(from, travel, edit other, other_from, other_travel)` | Swaps `stops[from..]` with the other route's tail, last stops and all. `travel` leads into this route's new tail, and `other_travel` into the other's. |

A seam is where two cut ends are put together. Give the travel time across each of a route's seams, **in the order that they come in the changed route.** Every other leg stays with its two stops. A route's first stop always stays put, and only `swap_tails` moves its last.

**An exchange or a swap of tails needs two different routes.** For two that are in one list, make the change inside the list's `edit_two`. Giving it the same route twice doesn't compile, or panics in `edit_two`. But `try_exchange` and `try_swap_tails` do accept the same route twice, since two different routes may be equal. Their answer is then for two copies of it, and not for a change within it. To rearrange one route, use `try_move` or `try_swap`, and then `move` or `swap`.

A program that says `must not panic` has to show that its positions are in range, and the prover may lose track of a route's size when it's changed. So before a trial or a change, test each route's `size()` against the positions that you'll pass, as the example does, and test again after any change. There `to` is 4 in one route and 1 in the other, and each must be less than its route's size. For a plain Route, test `stops.size`. If you work out the positions or the seams, also test their order, the number of seams, and each travel time with `Span.of`.

## Speed

Preparing or changing a route takes time in proportion to its size, as do `Run.of_stops`, comparing routes and using one as a key. Trying a shift takes time in proportion to its stretch's length. The rest of a Run's and a Route's calls take constant time.

Two changes prepare whole routes afresh, however few stops they touch. `shift` does that to its route, and `swap_tails` to both of its routes and their indexes. Any other change is made in place, and where times fit in 32 bits, it only joins a route's beginnings and endings again until a window has absorbed it. On an indexed route, those changes and a shift also prepare the index again, from the first stop that changed to the last of the route.

A route is fastest and smallest, at 72 bytes a stop, when its times and totals fit in 32 bits. Larger ones give the same exact answers more slowly, as do stretches at either end of a route that have no opening time or no closing time.

Indexing a route, and any change to an indexed one, take time in proportion to the routes' sizes. Reading a stretch and trying a rearrangement take at most logarithmic time. The index takes another 112 bytes a stop, and a plain Route doesn't have one.

These were measured on one x86-64 machine. The searches include the planner's own work. To time one yourself, run `stet build bench/search.stet -o tmp/search` and then `tmp/search`.

| Benchmark | Load | Time |
|-|-|-|
| bench/search.stet | A million steps on routes of 40 stops, each with 150 trials and two changes | 1.4 s |
| bench/search.stet | 10,000 steps on a route of 10,000 stops, each with 150 trials and one change | 0.09 s |
| bench/search.stet `milliseconds` | The same two, with times that need 64 bits | 2.3 s and 0.5 s |
| bench/main.stet | Trying an insertion and reading its whole summary, on a hundred stops or a million | 4.4 ns |
| bench/stretches.stet | Reading a random stretch, on 1,000, 10,000 or a million stops | 80 ns, 130 ns or 1 µs |
| bench/stretches.stet | Trying to move a random stretch, on the same | 140 ns, 250 ns or 2 µs |
| bench/stretches.stet | Making that move, on the same | 13 µs, 130 µs or 17 ms |

## Failures

- `Stop` fails with `InvalidStop` for a negative duration, or a window that closes before it opens.
- A call fails with `Overflow` if its answer doesn't fit in an Int. There's no other limit on times. A refused change leaves its route as it was, or both routes if there are two. A stretch that's too large backwards makes nothing else fail.
- A shift also fails with `Overflow` if it would take a window's limit out of Int's range, or onto the end of it that means no limit on that side.
- A negative travel time, a position that's out of range, or a list of legs or seams of the wrong size is the caller's mistake, and panics. Check a travel time that comes from outside with `Span.of(n)`.
- So are stretches that overlap, a move to inside the stretch or to where it already is (`from <= before <= to`), and an empty stretch, apart from one of the two in an exchange.
- Removing or replacing no stops, with `from == to`, isn't a mistake. So `remove(at, at, travel)` keeps every stop, and changes the leg into `stops[at]` to `travel`.

## What's proved

Stet proves these laws for all inputs, which `stet prove` checks in this folder. proved.stet has them under the same numbers. A summary is *true* if it agrees with visiting its stops one by one, with a late stop's time won back as under Runs. A call whose answer is too large gives `Overflow` in place of it.

**Runs**

1. A run is the true summary of its stops, however it was joined.
2. Three runs join to the same summary in either grouping. If one grouping overflows, so does the other.
3. A run is called feasible exactly when some start meets every window. If it's feasible, the starts that do are just those up to `latest_start`.
4. Any start in the recommended range achieves the reported duration, waiting and lateness. No start improves on any of them, and one outside the range is worse in at least one.
5. The reported lateness can't be beaten, even by choosing the time of every visit.
6. `starting_at` gives what visiting the stops from that start would.
7. If a run's duration, its lateness and its windows' limits are within 10^18 of zero, it says that it has no earliest start exactly when none of its stops has an opening time, and no latest exactly when none has a closing time.
8. Within those sizes, an earliest or latest start that a run says it has is within 2 × 10^18 of zero. Leaving then achieves the reported duration, waiting and lateness, in an outcome that fits. If it has neither, so does leaving at any time within 10^18 of zero.

**Routes, indexed or not**

9. A route's summary, beginnings, endings and stretches, forwards or backwards, are true summaries, whatever changes came before. So the laws for runs hold of them.
10. Every trial gives the true summary of each route that it would change.
11. A change leaves just the stops and legs that were asked for. One that fails changes nothing, in either route if there are two.
12. Making a change gives just the summary that its trial did, and fails just when the trial does.
13. A rearrangement never loses, repeats or alters a stop.
14. A shift moves each window in its stretch by just its offset, apart from a side that has no limit. It never changes the order of the stops, a duration, a leg or any other window. A shift of 0 changes nothing.
15. After a shift, shifting the same stretch back by as much never fails, and leaves a route that's equal to the one before.
16. Two routes are equal exactly when their stops and legs are.

**Failures and memory**

17. A call fails with `Overflow` exactly when its answer doesn't fit in an Int, or a shift takes a window's limit too far, as under Failures above. Indexing a route and reading a stretch forwards never fail.
18. Every call ends without a panic, unless the caller makes one of the mistakes above or memory runs out.
19. Joins, trials and readings of stretches don't allocate. Stet checks that in this package's own build, and not in yours or in JavaScript.

The proofs are about the travel times that you give. A stretch that's read backwards or reversed keeps its legs, so its summary isn't the real one if travel takes longer one way.

The proofs rely on the claims of Stet's standard library, and on the definitions in src/definitions/. Those say what visiting stops means, what each change should do, and within what sizes a run's limits are exact.

## What's only tested

These have no proof. To run their tests, use `stet test --scripts` in this folder.

- **The definitions mean what they should.** Summaries are compared with a model that tries every start, a tick at a time. Every kind of change is compared with a slow model, including near the limits of 32 and 64 bits.
- **A caller's mistake panics,** and doesn't give an answer.
- **A side of a window that's left out has no limit,** since it's that end of Int's range.
- **Beyond 10^18, a run's limits follow the rule** under Choosing a time to leave.
- **A Map or a Set finds a route by an equal one.**
- **A program with `must not panic` and `must terminate` can use the package.** This page's examples are proved in such a program, and print what they say.
- **The calls take the constant, logarithmic or linear time that's given under Speed.** The tests run routes of a million stops, including some whose times cross the limits of 32 bits. They also count the joins in every stretch of a route of 512 stops.
- **An ordinary route is kept in 32 bits, and takes the fast code.** The answers are proved whichever code gives them.
- **The demo prints the right plans.**

The timings and the sizes in bytes are only measured, and so is the saving when a window absorbs a change.
