// Gives every wall a time, by estimating the ones that were missed.
import ./entry { Entry, Mistake }
import ./event { Event }
import ./pace { Stretch }
import ./stopwatch { Time }

pub data Split { time: Time, is_estimate: Bool }

pub fn Split.label(self) -> Text {
  claim result.starts_with("~") == @is_estimate

  written = stopwatch.format(@time)
  if @is_estimate { "~{written}" } else { written }
}

// Recorded times are unchanged, and exactly the missed ones are marked as estimates.
pub spec fn is_faithful(splits: [Split], times: [Time?]) -> Bool {
  splits.size == times.size and every wall in 0..times.size {
    splits[wall].is_estimate == (times[wall] is none)
      and if times[wall] is some(recorded) { splits[wall].time == recorded }
  }
}

// The time at the wall where a length begins.
pub fn time_before(splits: [Split], length: Int) -> Time {
  if length == 0 { 0 } else { splits[length - 1].time }
}

pub fn complete(event: Event, entry: Entry) -> List<Split> {
  claim if succeeds { is_faithful(result, entry.times) }

  stretches = pace.stretches(event, entry.times)
  if stretches.is_empty() {
    fail entry.mistake(event, 0, "{entry.name} has no recorded time to estimate from")
  }

  for stretch in stretches { check_order(event, entry, stretch) }

  waits = entry.waits(event)
  var splits = List<Split>()
  for at, stretch in stretches {
    own_waits = waits[stretch.first..stretch.last + 1]
    check_takeovers(event, entry, stretch, own_waits)
    shares = pace.usual_lengths(event, stretches, at).map(length => length.time)
    splits.append(fill_in(stretch, shares, own_waits))
  }

  // After the last recorded time, the swimmer carries on at their usual pace.
  for wall in splits.size..entry.times.size {
    usual = max(rounded(pace.usual(event, stretches, stretches.size, wall).time), 1)
    duration = if usual > waits[wall] { usual } else { waits[wall] + usual }
    time = Time.of(time_before(splits, wall) + duration)
      else fail entry.mistake(event, wall, "{entry.name} wouldn't finish within 24 hours")
    splits.push(Split { time, is_estimate: true })
  }

  splits
}

fn check_order(event: Event, entry: Entry, stretch: Stretch) {
  if stretch.duration() >= stretch.lengths() { return }

  late = "{stopwatch.format(stretch.end)} at {event.wall_name(stretch.last)}"
  early = if stretch.first == 0 { "the start" } else { stopwatch.format(stretch.start) }
  advice = "Times run from the start. Correct the wrong one, or write ? for it"
  fail entry.mistake(event, stretch.last, "{late} can't follow {early}. {advice}")
}

fn check_takeovers(event: Event, entry: Entry, stretch: Stretch, waits: [Time]) {
  if stretch.duration() >= stretch.lengths() + waits.sum(wait => Int(wait)) { return }

  longest = waits.find_max_by(wait => wait) else panic("a stretch has at least one length")
  message = "the takeover leaves no time to swim the length"
  fail entry.mistake(event, stretch.first + longest, message)
}

// Gives each wall of a stretch a time. A length's share already allows for an ordinary takeover, so
// the waits are only set aside if one of them would use up its whole length.
fn fill_in(stretch: Stretch, shares: [F64], waits: [Time]) -> List<Split> {
  by_pace = share_out(stretch, shares, List.filled(waits.size, 0))
  var previous = stretch.start
  for n, split in by_pace {
    if split.time <= previous + waits[n] { return share_out(stretch, shares, waits) }
    previous = split.time
  }

  by_pace
}

// Divides what the waits leave of a stretch's time among its lengths, in proportion to `shares`.
fn share_out(stretch: Stretch, shares: [F64], waits: [Time]) -> List<Split> {
  // Each length gets a hundredth first, so that rounding can't give two walls the same time.
  spare = stretch.duration() - waits.size - waits.sum(wait => Int(wait))
  total = shares.sum()
  var splits = List<Split>(), earliest = Int(stretch.start), done = 0.0
  for n in 0..waits.size - 1 {
    earliest += waits[n] + 1
    done += shares[n]
    splits.push(Split { time: earliest + rounded(F64(spare) * done / total), is_estimate: true })
  }

  splits.push(Split { time: stretch.end, is_estimate: false })
  splits
}

fn rounded(hundredths: F64) -> Int {
  hundredths.round().to_int() else panic("paces are finite and above zero")
}
