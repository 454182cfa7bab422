// A single visit, as the caller describes it.

// A length of time. To check a number that comes from outside, use Span.of.
pub type Span = Int where it >= 0

// A visit that takes `duration`, and may begin at any time from `opens` to `closes`, including
// both. It may end after `closes`.
pub type Stop { pub readonly duration: Span, pub readonly opens: Int, pub readonly closes: Int }
  where opens <= closes

pub type InvalidStop = negative_duration | closes_before_it_opens

InvalidStop is Shown {
  fn text(self) -> Text {
    match self {
      :negative_duration => "a stop's duration can't be negative"
      :closes_before_it_opens => "a stop's window can't close before it opens"
    }
  }
}

// Leave out `opens` or `closes` for a window that has no limit on that side.
pub fn Stop.new(duration: Int, opens: Int = Int.min_value(), closes: Int = Int.max_value()) -> Stop
    fails InvalidStop {
  claim fails == (duration < 0 or closes < opens)
  claim if succeeds {
    result.duration == duration and result.opens == opens and result.closes == closes
  }

  if duration < 0 { fail :negative_duration }
  if closes < opens { fail :closes_before_it_opens }
  Stop { duration, opens, closes }
}

// The same visit with its window `offset` later. A side that has no limit still has none. It's
// none if a Stop can't hold that window.
internal fn Stop.checked_shift(self, offset: Int) -> Stop? {
  opens = try checked_shift_of_limit(@opens, offset, Int.min_value())
  closes = try checked_shift_of_limit(@closes, offset, Int.max_value())
  Stop { duration: @duration, opens, closes }
}

// It's none if the limit would leave Int's range. It can't land on `no_limit` either, since it
// would then stay there when it's shifted back.
inline fn checked_shift_of_limit(limit: Int, offset: Int, no_limit: Int) -> Int? {
  if limit == no_limit { return limit }
  shifted = try limit.checked_add(offset)
  if shifted == no_limit { none } else { shifted }
}
