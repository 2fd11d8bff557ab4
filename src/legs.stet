// Each relay swimmer's own time, and how it compares with the others who swam that leg.
import ./event { Event }
import ./lane { Lane }
import ./race { Race }
import ./splits { Split }

// A completed leg's time, from touch to touch. It's an estimate if either touch is.
fn duration(lane: Lane, event: Event, leg: Size) -> Split {
  end = lane.splits[event.last_wall_of(leg)]
  if leg == 0 { return end }

  change = lane.splits[event.last_wall_of(leg - 1)]
  Split { time: end.time - change.time, is_estimate: change.is_estimate or end.is_estimate }
}

fn is_doubted(lane: Lane, event: Event, leg: Size) -> Bool {
  lane.is_doubted(event.last_wall_of(leg))
    or (leg > 0 and lane.is_doubted(event.last_wall_of(leg - 1)))
}

// A leg's time as it's shown, with the marks of the touches at both its ends.
pub fn time_label(race: Race, team: Size, leg: Size) -> Text {
  if race.event.last_wall_of(leg) >= race.entries[team].times.size { return "-" }
  lane = race.lanes[team] else return "?"
  duration(lane, race.event, leg).label() + if is_doubted(lane, race.event, leg) { "!" } else { "" }
}
