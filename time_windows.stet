// Summaries of visit sequences that join in constant time, for planners of rounds and appointments.
//
// Times are whole numbers, in whatever unit and from whatever origin the caller chooses.

pub module

must not panic

import ./src/indexed
import ./src/route
import ./src/run
import ./src/stop

pub type Span = stop.Span
pub type Stop = stop.Stop
pub type InvalidStop = stop.InvalidStop

pub type Run = run.Run
pub type Outcome = run.Outcome
pub type Overflow = run.Overflow

pub type Route = route.Route
pub type IndexedRoute = indexed.IndexedRoute
