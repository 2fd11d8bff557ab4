// Spots recorded times that are possible but hard to believe. They're reported and never changed.
import ./entry { Entry, Takeover }
import ./event { Event }
import ./pace { Stretch }
import ./stopwatch

// In meters a second. World records are set at about 2.5.
const fastest_speed = 3.0
const slowest_speed = 0.15

// How many times slower or faster than usual a stretch may be. Teammates and strokes differ far
// more than one swimmer's lengths of one stroke do.
const like_for_like_tolerance = 1.2
const loose_tolerance = 1.6

// In hundredths. Officials allow a takeover to read 0.03 s early.
const earliest_takeover = 3
const slowest_takeover = 200

// A doubt is about the takeover that begins a length, or the touch that ends it.
pub type Subject = takeover | touch
pub data Doubt { length: Int, subject: Subject, message: Text }

// A stretch's time beside its usual time, both in hundredths.
type Comparison { actual: F64, usual: F64, tolerance: F64 }

fn Comparison.excess(self) -> F64 { @actual - @usual }

fn Comparison.is_odd(self) -> Bool {
  @actual > @usual * @tolerance or @usual > @actual * @tolerance
}

pub fn find(event: Event, entry: Entry) -> List<Doubt> {
  (about_takeovers(event, entry) + about_touches(event, entry)).sorted_by(doubt => doubt.length)
}

fn about_takeovers(event: Event, entry: Entry) -> List<Doubt> {
  var doubts = List<Doubt>()
  for number, leg in entry.legs {
    if leg.takeover is some(takeover) and takeover_objection(takeover) is some(message) {
      doubts.push(Doubt { length: number * event.lengths_per_leg(), subject: :takeover, message })
    }
  }

  doubts
}

fn takeover_objection(takeover: Takeover) -> Text? {
  match takeover {
    :before_touch(lead) if lead > earliest_takeover =>
      "left {stopwatch.format(lead)} before the touch"
    :after_touch(delay) if delay > slowest_takeover =>
      "waited {stopwatch.format(delay)} on the block"
    else => none
  }
}

fn about_touches(event: Event, entry: Entry) -> List<Doubt> {
  stretches = pace.stretches(event, entry.times)
  comparisons = List.filled_by(stretches.size, at => compare(event, stretches, at))
  var doubts = List<Doubt>(), at = 0
  while at < stretches.size {
    stretch = stretches[at]
    if comparisons.get(at + 1) is some(next) and cancel_out(comparisons[at], next) {
      side = if next.excess() < 0.0 { "late" } else { "early" }
      doubts.push(about(event, stretch, "looks too {side} for the walls on either side"))
      at += 1  // That explains the next stretch too.
    } else if objection(event, stretch, comparisons[at]) is some(reason) {
      doubts.push(about(event, stretch, reason))
    }

    at += 1
  }

  doubts
}

fn compare(event: Event, stretches: [Stretch], at: Int) -> Comparison {
  usual = pace.usual_lengths(event, stretches, at)
  is_like_for_like = usual.all(length => length.is_like_for_like)
  Comparison {
    actual: F64(stretches[at].duration()),
    usual: usual.sum(length => length.time),
    tolerance: if is_like_for_like { like_for_like_tolerance } else { loose_tolerance },
  }
}

// One wrong time makes a stretch too long and its neighbor too short, by about as much.
fn cancel_out(a: Comparison, b: Comparison) -> Bool {
  larger = max(a.excess().abs(), b.excess().abs())
  (a.is_odd() or b.is_odd()) and (a.excess() + b.excess()).abs() < larger / 2.0
}

fn objection(event: Event, stretch: Stretch, comparison: Comparison) -> Text? {
  speed = event.pool.meters() * F64(stretch.lengths()) / seconds(comparison.actual)
  swim = "means {event.pool.distance(stretch.lengths())} in {stopwatch.format(stretch.duration())}"
  if speed > fastest_speed { return "{swim}, which is faster than anyone swims" }
  if speed < slowest_speed { return "{swim}, which is hardly moving" }
  if not comparison.is_odd() { return none }
  "{swim}, where the other lengths suggest about {seconds(comparison.usual).to_fixed(0)} s"
}

fn seconds(hundredths: F64) -> F64 { hundredths / F64(stopwatch.second) }

fn about(event: Event, stretch: Stretch, reason: Str) -> Doubt {
  reading = "{stopwatch.format(stretch.end)} at {event.wall_name(stretch.last)}"
  Doubt { length: stretch.last, subject: :touch, message: "{reading} {reason}" }
}
