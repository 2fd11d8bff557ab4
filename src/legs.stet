// Each relay swimmer's own time, and how it compares with the others who swam that leg.
import ./doubts { blames }
import ./entry { Entry }
import ./event { Event }
import ./lane { Lane }
import ./pace { Stretch }
import ./race { Race }
import ./results { Outcome }
import ./splits
import ./stopwatch { Time }

// The wall where a leg begins. The start is wall -1.
spec fn wall_before(event: Event, leg: Int) -> Int { leg * (event.lengths / event.legs) - 1 }

// What the watch read as a leg began, if that's on the sheet.
spec fn reading_before(entry: Entry, event: Event, leg: Int) -> Time? {
  if leg == 0 { 0 } else { try entry.times.get(wall_before(event, leg)) }
}

// A leg's time from the sheet alone, so that no estimate is in it.
spec fn recorded_time(entry: Entry, event: Event, leg: Int) -> Int? {
  (try reading_before(entry, event, leg + 1)) - (try reading_before(entry, event, leg))
}

// The split as a leg began. The start isn't one of the splits, and is at 0.
spec fn split_before(lane: Lane, event: Event, leg: Int) -> Int {
  lane.splits.get(wall_before(event, leg))?.time else 0
}

// A completed leg's time from the splits, whether they're recorded or estimated.
spec fn time_by_splits(lane: Lane, event: Event, leg: Int) -> Int {
  split_before(lane, event, leg + 1) - split_before(lane, event, leg)
}

pub proof fn a_placed_teams_legs_add_up(race: Race, team: Size) {
  require team < race.entries.size, race.outcomes[team] is not none

  claim race.lanes[team] is some(lane)
    and race.entries[team].counted_finish() is some(finish)
    and range_list(0, race.event.legs).sum(leg => time_by_splits(lane, race.event, leg)) == finish

  if race.lanes[team] is some(lane) { legs_add_up_to_a_split(lane, race.event, race.event.legs) }
}

proof fn legs_add_up_to_a_split(lane: Lane, event: Event, legs: Int) {
  require legs >= 0
  decreases legs

  claim range_list(0, legs).sum(leg => time_by_splits(lane, event, leg))
    == split_before(lane, event, legs)

  if legs > 0 { legs_add_up_to_a_split(lane, event, legs - 1) }
}

// How long a leg took, from touch to touch. It's an estimate if either touch is.
type LegTime { duration: Time, is_estimate: Bool }

// The leg has to have been completed.
fn leg_time(lane: Lane, event: Event, leg: Size) -> LegTime {
  end = lane.splits[event.last_wall_of(leg)]
  if leg == 0 {
    return LegTime { duration: end.time, is_estimate: end.is_estimate }
  }

  change = lane.splits[event.starting_wall_of(leg)]
  LegTime { duration: end.time - change.time, is_estimate: change.is_estimate or end.is_estimate }
}

// A doubt in the middle of a leg can be the only sign that the time at one end is wrong.
fn is_doubted(lane: Lane, event: Event, leg: Size) -> Bool {
  lane.is_any_doubted(event.starting_wall_of(leg), event.last_wall_of(leg))
}

// A leg's time as it's shown, with ~ if either end was missed and ! if any of its walls is doubted.
pub fn time_label(race: Race, team: Size, leg: Size) -> Text {
  spec entry = race.entries[team]
  spec start = wall_before(race.event, leg)
  spec end = wall_before(race.event, leg + 1)
  spec recorded = recorded_time(entry, race.event, leg)
  claim (result == "-") == (end >= entry.times.size)
  claim (result == "?") == (end < entry.times.size and not entry.is_timed())
  claim result.starts_with("~")
    == (end < entry.times.size and entry.is_timed() and recorded is none)
  claim result.ends_with("!")
    == (end < entry.times.size
      and race.lanes[team] is some(swim)
      and any wall in start..=end { blames(swim.doubts, wall) })
  claim if recorded is some(time) {
    result == stopwatch.format(time) or result == stopwatch.format(time) + "!"
  }

  claim if end < entry.times.size and race.lanes[team] is some(swim) {
    digits = stopwatch.format(time_by_splits(swim, race.event, leg))
    result == digits
      or result == digits + "!"
      or result == "~" + digits
      or result == "~" + digits + "!"
  }

  // A leg is never shown without a mark if any of it is swum at over 3 m/s or under 0.15 m/s.
  claim every swum: Stretch {
    if swum.first > start
        and swum.last <= end < entry.times.size
        and swum.spans(entry.times)
        and doubts.is_impossible(swum, race.event.pool) {
      result.ends_with("!")
    }
  }

  if race.event.last_wall_of(leg) >= race.entries[team].times.size { return "-" }
  lane = race.lanes[team] else return "?"
  swum = leg_time(lane, race.event, leg)
  doubt = if is_doubted(lane, race.event, leg) { "!" } else { "" }
  splits.format_marked(swum.duration, swum.is_estimate) + doubt
}

spec fn valid_time(entry: Entry, event: Event, leg: Int) -> Int? {
  if entry.ruling is none { recorded_time(entry, event, leg) } else { none }
}

// A valid time has its place among the valid times, and is `behind` the fastest by just that much.
pub spec fn is_earned(
  outcome: Outcome?,
  field: [Entry],
  entrant: Entry,
  event: Event,
  leg: Int,
) -> Bool {
  time = valid_time(entrant, event, leg) else return outcome is none
  outcome is some(own)
    and own.place
      == 1 + field.count(rival => valid_time(rival, event, leg) is some(theirs) and theirs < time)
    and (any rival in field {
      valid_time(rival, event, leg) is some(best) and best == time - own.behind
    })
    and every rival in field {
      if valid_time(rival, event, leg) is some(theirs) { theirs >= time - own.behind }
    }
}

// A team that's out, or has no recorded time at one end of a leg, has no place in that leg.
// Everyone else has the place and gap that they'd have without it.
pub proof fn an_estimate_or_a_ruling_costs_nobody_a_place(
  above: [Entry],
  uncounted: Entry,
  below: [Entry],
  entrant: Entry,
  event: Event,
  leg: Size,
  earned: Outcome?,
) {
  require uncounted.ruling is not none
    or reading_before(uncounted, event, leg) is none
    or reading_before(uncounted, event, leg + 1) is none

  spec field = above + [uncounted] + below
  claim is_earned(earned, field, uncounted, event, leg) == (earned is none)
  claim is_earned(earned, field, entrant, event, leg)
    == is_earned(earned, above + below, entrant, event, leg)
}

// The time that counts toward a place. An estimate never does.
fn counted_time(race: Race, team: Size, leg: Size) -> Time? {
  claim result == valid_time(race.entries[team], race.event, leg)

  if race.entries[team].ruling is not none { return none }
  swum = leg_time(try race.lanes[team], race.event, leg)
  if swum.is_estimate { none } else { swum.duration }
}

// Each team's place and gap in one leg, in the sheet's order.
pub fn outcomes(race: Race, leg: Size) -> List<Outcome?> {
  claim result.size == race.entries.size
  claim every team, entry in race.entries {
    is_earned(result[team], race.entries, entry, race.event, leg)
  }

  times = List.filled_by(race.entries.size, team => counted_time(race, team, leg))
  times.map(time => time.map(own => results.outcome_among(times, own)))
}

// The teams that list a swimmer for a leg, by their places in it. Those with no place follow in the
// sheet's order, with any DQ, DNF or DNS last.
pub fn order(race: Race, leg: Size, earned: [Outcome?]) -> List<Int> {
  proved require every outcome in earned {
    if outcome is some(own) { own.place <= race.entries.size }
  }

  claim every team in result { 0 <= team < race.entries.size }
  claim every team, entry in race.entries {
    result.count(listed => listed == team) == if leg < entry.legs.size { 1 } else { 0 }
  }

  claim results.is_in_order_of_place(result, earned)

  teams = List
    .filled_by(race.entries.size, team => team)
    .filter(team => leg < race.entries[team].legs.size)
  results.by_place(teams, earned, team => if race.entries[team].ruling is none { 0 } else { 1 })
}
