// The laws that the package promises, stated about its real functions. This file is only here for
// its proofs, and the package's users can't import it.

import ./src/run { Run }
import ./src/stop { Span }

// Three runs join to the same summary in either grouping. If one grouping overflows, so does the
// other.
pub fn grouping_makes_no_difference(a: Run, to_b: Span, b: Run, to_c: Span, c: Run) -> Bool {
  claim result

  from_the_left: Run? = a.join(to_b, b).join(to_c, c) catch _ { none }
  from_the_right: Run? = a.join(to_b, b.join(to_c, c)) catch _ { none }
  from_the_left == from_the_right
}
