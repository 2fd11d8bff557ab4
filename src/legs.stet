// Each relay swimmer's own time, and how it compares with the others who swam that leg.
import ./event { Event }
import ./lane { Lane }
import ./race { Race }
import ./results { Outcome }
import ./splits { Split }
import ./stopwatch { Time }

// A completed leg's time, from touch to touch. It's an estimate if either touch is.
fn duration(lane: Lane, event: Event, leg: Size) -> Split {
  end = lane.splits[event.last_wall_of(leg)]
  if leg == 0 { return end }

  change = lane.splits[event.last_wall_of(leg - 1)]
  Split { time: end.time - change.time, is_estimate: change.is_estimate or end.is_estimate }
}

fn is_doubted(lane: Lane, event: Event, leg: Size) -> Bool {
  lane.is_doubted(event.last_wall_of(leg))
    or (leg > 0 and lane.is_doubted(event.last_wall_of(leg - 1)))
}

// A leg's time as it's shown, with the marks of the touches at both its ends.
pub fn time_label(race: Race, team: Size, leg: Size) -> Text {
  if race.event.last_wall_of(leg) >= race.entries[team].times.size { return "-" }
  lane = race.lanes[team] else return "?"
  duration(lane, race.event, leg).label() + if is_doubted(lane, race.event, leg) { "!" } else { "" }
}

// The time that counts toward a place. An estimate never does.
fn counted_time(race: Race, team: Size, leg: Size) -> Time? {
  if race.entries[team].ruling is not none { return none }
  swum = duration(try race.lanes[team], race.event, leg)
  if swum.is_estimate { none } else { swum.time }
}

// Each team's place and gap in one leg, in the sheet's order.
pub fn outcomes(race: Race, leg: Size) -> List<Outcome?> {
  times = List.filled_by(race.entries.size, team => counted_time(race, team, leg))
  times.map(time => time.map(own => results.outcome_among(times, own)))
}

// The teams that list a swimmer for a leg, by their places in it. Those with no place follow in the
// sheet's order, with any DQ, DNF or DNS last.
pub fn order(race: Race, leg: Size, earned: [Outcome?]) -> List<Int> {
  List
    .filled_by(race.entries.size, team => team)
    .filter(team => leg < race.entries[team].legs.size)
    .sorted_by(
      team => (earned[team]?.place else Int.max_value(), race.entries[team].ruling is not none)
    )
}
