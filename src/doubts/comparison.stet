// Compares a stretch with the swimmer's usual pace, and its error with its neighbor's.
import ../event { Event }
import ../pace { Stretch }
import ./speeds

// How many times slower or faster than usual a stretch may be. Teammates and strokes differ far
// more than one swimmer's lengths of one stroke do.
const like_for_like_tolerance = 1.2
const loose_tolerance = 1.6

// A stretch's time beside its usual time, both in hundredths.
pub data Comparison {
  stretch: Stretch,
  actual: F64,
  usual: F64,
  is_like_for_like: Bool,
  is_one_of_two: Bool,
}

pub fn compare(event: Event, stretches: [Stretch], at: Int) -> Comparison {
  claim identical(result.stretch, stretches[at])

  usual = pace.usual_lengths(event, stretches, at)
  Comparison {
    stretch: stretches[at],
    actual: F64(stretches[at].duration()),
    usual: usual.sum(length => length.time),
    is_like_for_like: usual.all(length => length.is_like_for_like),
    is_one_of_two: pace.is_one_of_two(event, stretches, at),
  }
}

pub fn Comparison.excess(self) -> F64 { @actual - @usual }
pub fn Comparison.usual_pace(self) -> F64 { @stretch.pace * @usual / @actual }

// For one of two stretches, this is about the pace of both, whatever the time between them is.
pub fn Comparison.overall_pace(self) -> F64 {
  if @is_one_of_two { (@stretch.pace + @usual_pace()) / 2.0 } else { @stretch.pace }
}

fn Comparison.tolerance(self) -> F64 {
  if @is_like_for_like { like_for_like_tolerance } else { loose_tolerance }
}

pub fn Comparison.is_odd(self) -> Bool {
  @actual > @usual * @tolerance() or @usual > @actual * @tolerance()
}

// When two stretches are judged by each other, a mistake in either makes both look odd.
pub fn Comparison.is_disputed(self) -> Bool { @is_one_of_two and @is_odd() }

pub fn are_judged_by_each_other(event: Event, a: Comparison, b: Comparison) -> Bool {
  a.is_one_of_two and b.stretch.is_like(event, a.stretch.last)
}

pub fn are_far_apart(a: F64, b: F64) -> Bool { max(a, b) > min(a, b) * loose_tolerance }

// Whether some time at the wall between two stretches would leave neither of them odd.
pub fn can_both_be_believable(event: Event, a: Comparison, b: Comparison) -> Bool {
  least = a.usual / a.tolerance() + b.usual / b.tolerance()
  most = a.usual * a.tolerance() + b.usual * b.tolerance()
  least <= a.actual + b.actual <= most
    and [a, b].all(side => speeds.could_be_swum_in(event.pool, side.stretch, side.usual))
}

// Whether correcting the time between two stretches would bring their swimmers' paces closer.
pub fn evens_out(a: Comparison, b: Comparison) -> Bool {
  corrected = a.usual_pace() / b.usual_pace()
  as_recorded = (a.usual_pace() + a.stretch.pace) / (b.usual_pace() + b.stretch.pace)
  corrected.ln().abs() < as_recorded.ln().abs()
}

// One wrong time makes a stretch too long and its neighbor too short, by about as much.
pub fn cancel_out(a: Comparison, b: Comparison) -> Bool {
  (a.is_odd() or b.is_odd()) and leftover(a, b) < larger_error(a, b) / 2.0
}

pub fn cancel_closely(a: Comparison, b: Comparison) -> Bool {
  leftover(a, b) <= larger_error(a, b) / 4.0
}

fn larger_error(a: Comparison, b: Comparison) -> F64 { max(a.excess().abs(), b.excess().abs()) }
pub fn leftover(a: Comparison, b: Comparison) -> F64 { (a.excess() + b.excess()).abs() }
