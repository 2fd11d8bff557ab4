// Gives every wall a time, by estimating the ones that were missed.
import ./entry { Entry, Mistake }
import ./event { Event }
import ./pace { Stretch }
import ./stopwatch { Time }

pub data Split { time: Time, is_estimate: Bool }

pub fn Split.label(self) -> Text {
  claim result.starts_with("~") == @is_estimate

  written = stopwatch.format(@time)
  if @is_estimate { "~{written}" } else { written }
}

// Recorded times are unchanged, and exactly the missed ones are marked as estimates.
pub spec fn is_faithful(splits: [Split], times: [Time?]) -> Bool {
  splits.size == times.size and every wall in 0..times.size {
    splits[wall].is_estimate == (times[wall] is none)
      and if times[wall] is some(recorded) { splits[wall].time == recorded }
  }
}

pub fn complete(event: Event, entry: Entry) -> List<Split> {
  claim if succeeds { is_faithful(result, entry.times) }

  estimates = estimate_missed(event, entry)
  var splits = List<Split>()
  for wall, recorded in entry.times {
    splits.push(Split { time: recorded else estimates[wall], is_estimate: recorded is none })
  }

  splits
}

// Returns a time for each missed wall, at least a hundredth from the walls on either side.
fn estimate_missed(event: Event, entry: Entry) -> Map<Int, Time> {
  stretches = pace.stretches(event, entry.times)
  latest = stretches.last()
    else fail entry.mistake(event, 0, "{entry.name} has no recorded time to estimate from")
  for stretch in stretches { check_order(event, entry, stretch) }

  var estimates = Map<Int, Time>()
  for at in 0..stretches.size { share_out(event, stretches, at, edit estimates) }

  // After the last recorded time, the swimmer carries on at their usual pace.
  var time = latest.end
  for wall in latest.last + 1..entry.times.size {
    duration = max(rounded(pace.usual(event, stretches, stretches.size, wall).time), 1)
    time = Time.of(time + duration)
      else fail entry.mistake(event, wall, "{entry.name} wouldn't finish within 24 hours")
    estimates[wall] = time
  }

  estimates
}

fn check_order(event: Event, entry: Entry, stretch: Stretch) {
  if stretch.duration() >= stretch.lengths() { return }

  late = "{stopwatch.format(stretch.end)} at {event.wall_name(stretch.last)}"
  early = if stretch.first == 0 { "the start" } else { stopwatch.format(stretch.start) }
  advice = "Times run from the start. Correct the wrong one, or write ? for it"
  fail entry.mistake(event, stretch.last, "{late} can't follow {early}. {advice}")
}

// Divides a stretch's time among its lengths, in proportion to what each usually takes.
fn share_out(event: Event, stretches: [Stretch], at: Int, edit estimates: Map<Int, Time>) {
  stretch = stretches[at]
  shares = pace.usual_lengths(event, stretches, at).map(length => length.time)
  total = shares.sum()

  // Each length gets a hundredth first, so that rounding can't give two walls the same time.
  spare = F64(stretch.duration() - stretch.lengths())
  var done = 0.0
  for n, share in shares[..shares.size - 1] {
    done += share
    estimates[stretch.first + n] = stretch.start + n + 1 + rounded(spare * done / total)
  }
}

fn rounded(hundredths: F64) -> Int {
  hundredths.round().to_int() else panic("paces are finite and above zero")
}
