// Gives every wall a time, by estimating the ones that were missed.
import ./doubts/blame
import ./doubts/takeovers
import ./entry { Entry, Mistake }
import ./event { Event }
import ./pace { Stretch }
import ./stopwatch { Time }

pub data Split { time: Time, is_estimate: Bool }

pub fn Split.label(self) -> Text {
  claim result.starts_with("~") == @is_estimate

  format_marked(@time, @is_estimate)
}

pub fn format_marked(time: Time, is_estimate: Bool) -> Text {
  written = stopwatch.format(time)
  if is_estimate { "~{written}" } else { written }
}

// Recorded times are unchanged, and exactly the missed ones are marked as estimates.
pub spec fn is_faithful(splits: [Split], times: [Time?]) -> Bool {
  splits.size == times.size and every wall in 0..times.size {
    splits[wall].is_estimate == (times[wall] is none)
      and if times[wall] is some(recorded) { splits[wall].time == recorded }
  }
}

// Each length takes some time, on top of the wait on the block before it.
pub spec fn is_swimmable(splits: [Split], waits: [Time], start: Int) -> Bool {
  splits.size <= waits.size and every wall in 0..splits.size {
    splits[wall].time > waits[wall] + if wall == 0 { start } else { splits[wall - 1].time }
  }
}

// Whether the coach would write this entry for a real swim, given which walls were missed.
pub spec fn could_be_timed_as(swim: [Split], times: [Time?], waits: [Time]) -> Bool {
  is_faithful(swim, times) and is_swimmable(swim, waits, 0)
}

// An entry is sound if it has a recorded time, and some swim fits everything that was recorded.
pub spec fn is_sound(times: [Time?], waits: [Time]) -> Bool {
  (any time in times { time is not none })
    and any swim: List<Split> { could_be_timed_as(swim, times, waits) }
}

pub spec fn runs_off_the_clock(why: Mistake) -> Bool { why.message.ends_with("within 24 hours") }

spec fn has_room(stretch: Stretch, waits: [Time]) -> Bool {
  stretch.end - stretch.start >= waits.size + waits.sum(wait => Int(wait))
}

proof fn lengths_add_up(swim: [Split], waits: [Time], first: Int, last: Int) {
  require is_swimmable(swim, waits, 0), 0 <= first <= last < swim.size
  decreases last

  claim swim[last].time - (if first == 0 { 0 } else { swim[first - 1].time })
    >= last + 1 - first + waits[first..last + 1].sum(wait => Int(wait))

  if first < last { lengths_add_up(swim, waits, first, last - 1) }
}

proof fn a_sound_stretch_has_room(stretch: Stretch, times: [Time?], waits: [Time]) {
  require stretch.is_from(times), waits.size == times.size

  claim if is_sound(times, waits) { has_room(stretch, waits[stretch.first..stretch.last + 1]) }

  prove every swim: List<Split> {
    if could_be_timed_as(swim, times, waits) {
      has_room(stretch, waits[stretch.first..stretch.last + 1])
    }
  } by {
    lengths_add_up(swim, waits, stretch.first, stretch.last)
  }
}

// The time at the wall where a length begins.
pub fn time_before(splits: [Split], length: Int) -> Time {
  if length == 0 { 0 } else { splits[length - 1].time }
}

pub fn complete(event: Event, entry: Entry) -> List<Split> {
  claim if succeeds { result.size > 0 and is_faithful(result, entry.times) }
  claim if succeeds { is_swimmable(result, entry.waits(event), 0) }

  // A sound entry is only refused if its last wall was missed, and is estimated off the clock.
  claim if is_sound(entry.times, entry.waits(event)) {
    succeeds or (entry.missed_last_wall() and fails Mistake(why) and runs_off_the_clock(why))
  }

  stretches = pace.stretches(event, entry.times)
  if stretches.is_empty() { fail no_recorded_time(event, entry) }

  waits = entry.waits(event)
  prove every stretch in stretches {
    if is_sound(entry.times, waits) { has_room(stretch, waits[stretch.first..stretch.last + 1]) }
  } by {
    a_sound_stretch_has_room(stretch, entry.times, waits)
  }

  for stretch in stretches { check_order(event, entry, stretch) }
  for stretch in stretches {
    check_takeovers(event, entry, stretch, waits[stretch.first..stretch.last + 1])
  }

  corrected = corrected_stretches(event, without_slow_takeovers(entry.times, waits))
  var splits = List<Split>()
  for at, stretch in stretches {
    invariant splits.size == pace.lengths_before(stretches, at), splits.size <= entry.times.size
    invariant is_faithful(splits, entry.times[..splits.size]), is_swimmable(splits, waits, 0)

    shares = pace.usual_lengths(event, corrected, at).map(length => length.time)
    splits.append(fill_in(stretch, shares, waits[stretch.first..stretch.last + 1]))
  }

  // After the last recorded time, the swimmer carries on at their usual pace.
  for wall in splits.size..entry.times.size {
    invariant splits.size == wall
    invariant is_faithful(splits, entry.times[..wall]), is_swimmable(splits, waits, 0)

    usual = max(rounded(pace.usual(event, corrected, corrected.size, wall).time), 1)
    wait = waits[wall]
    duration = if takeovers.is_slow(wait) or wait >= usual { wait + usual } else { usual }
    time = Time.of(time_before(splits, wall) + duration)
      else fail entry.mistake(event, wall, "{entry.name} wouldn't finish within 24 hours")
    splits.push(Split { time, is_estimate: true })
  }

  splits
}

pub fn no_recorded_time(event: Event, entry: Entry) -> Mistake {
  entry.mistake(event, 0, "{entry.name} has no recorded time to estimate from")
}

fn check_order(event: Event, entry: Entry, stretch: Stretch) {
  if stretch.duration() >= stretch.lengths() { return }

  late = "{stopwatch.format(stretch.end)} at {event.wall_name(stretch.last)}"
  early = if stretch.first == 0 { "the start" } else { stopwatch.format(stretch.start) }
  advice = "Times run from the start. Correct the wrong one, or write ? for it"
  fail entry.mistake(event, stretch.last, "{late} can't follow {early}. {advice}")
}

fn check_takeovers(event: Event, entry: Entry, stretch: Stretch, waits: [Time]) {
  if stretch.duration() >= stretch.lengths() + waits.sum(wait => Int(wait)) { return }

  longest = waits.find_max_by(wait => wait) else panic("a stretch has at least one length")
  message = "the takeover leaves no time to swim the length"
  fail entry.mistake(event, stretch.first + longest, message)
}

// What the watch would have read without the slow takeovers, which are no part of anyone's pace.
// The times have to leave room for the waits.
fn without_slow_takeovers(times: [Time?], waits: [Time]) -> List<Time?> {
  var readings = List<Time?>(), waited = 0
  for wall, time in times {
    if takeovers.is_slow(waits[wall]) { waited += waits[wall] }
    readings.push(if time is some(recorded) { recorded - waited } else { none })
  }

  readings
}

// The stretches for estimates to go by. If a time is singled out as wrong, the two beside it get
// the pace of both together, which doesn't depend on that time.
fn corrected_stretches(event: Event, times: [Time?]) -> List<Stretch> {
  var stretches = pace.stretches(event, times), examined = copy stretches
  for at, finding in blame.examine_walls(event, edit examined) {
    if finding is not :too_late | :too_early { continue }
    together = stretches[at].pace_with(stretches[at + 1])
    stretches[at].pace = together
    stretches[at + 1].pace = together
  }

  stretches
}

// Estimates lead up to the stretch's own recorded time.
spec fn fills(splits: [Split], stretch: Stretch) -> Bool {
  splits.size == stretch.last + 1 - stretch.first and every n, split in splits {
    split.is_estimate == (n < splits.size - 1) and (split.is_estimate or split.time == stretch.end)
  }
}

// Gives each wall of a stretch a time. A length's share already allows for an ordinary takeover, so
// the waits are only set aside if one of them is slow, or would use up its whole length.
fn fill_in(stretch: Stretch, shares: [F64], waits: [Time]) -> List<Split> {
  proved require waits.size == stretch.last + 1 - stretch.first,
    waits.size > 0,
    has_room(stretch, waits)
  claim fills(result, stretch), is_swimmable(result, waits, stretch.start)

  if waits.any(takeovers.is_slow) { return share_out(stretch, shares, waits) }

  by_pace = share_out(stretch, shares, List.filled(waits.size, 0))
  var previous = stretch.start
  for n, split in by_pace {
    if split.time <= previous + waits[n] { return share_out(stretch, shares, waits) }
    previous = split.time
  }

  by_pace
}

// Divides what the waits leave of a stretch's time among its lengths, in proportion to `shares`.
fn share_out(stretch: Stretch, shares: [F64], waits: [Time]) -> List<Split> {
  proved require waits.size == stretch.last + 1 - stretch.first,
    waits.size > 0,
    has_room(stretch, waits)
  claim fills(result, stretch), is_swimmable(result, waits, stretch.start)

  // Each length gets a hundredth first, so that rounding can't give two walls the same time.
  spare = stretch.duration() - waits.size - waits.sum(wait => Int(wait))
  total = shares.sum()
  var splits = List<Split>(), earliest = Int(stretch.start), done = 0.0, given = 0
  for n in 0..waits.size - 1 {
    invariant splits.size == n, 0 <= given <= spare, every split in splits { split.is_estimate }
    invariant earliest == stretch.start + n + waits[..n].sum(wait => Int(wait))
    invariant earliest + given == if n == 0 { stretch.start } else { splits[n - 1].time }

    earliest += waits[n] + 1
    done += shares[n]

    // The clamp keeps the walls in order whatever the shares are.
    given = rounded(F64(spare) * done / total).clamp(given, spare)
    splits.push(Split { time: earliest + given, is_estimate: true })
  }

  splits.push(Split { time: stretch.end, is_estimate: false })
  splits
}

fn rounded(hundredths: F64) -> Int {
  hundredths.round().to_int() else panic("paces are finite and above zero")
}
