// A single visit, as the caller describes it.

// A length of time. To check a number that comes from outside, use Span.of.
pub type Span = Int where it >= 0

// A visit that takes `duration`, and may begin at any time from `opens` to `closes`, including
// both. It may end after `closes`.
pub type Stop { pub readonly duration: Span, pub readonly opens: Int, pub readonly closes: Int }
  where opens <= closes

pub type InvalidStop = negative_duration | closes_before_it_opens

InvalidStop is Shown {
  fn text(self) -> Text {
    match self {
      :negative_duration => "a stop's duration can't be negative"
      :closes_before_it_opens => "a stop's window can't close before it opens"
    }
  }
}

// Leave out `opens` or `closes` for a window that has no limit on that side.
pub fn Stop.new(duration: Int, opens: Int = Int.min_value(), closes: Int = Int.max_value()) -> Stop
    fails InvalidStop {
  claim fails == (duration < 0 or closes < opens)
  claim if succeeds {
    result.duration == duration and result.opens == opens and result.closes == closes
  }

  if duration < 0 { fail :negative_duration }
  if closes < opens { fail :closes_before_it_opens }
  Stop { duration, opens, closes }
}
