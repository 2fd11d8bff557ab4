// Who is where at a moment of the race. A finisher's standing is their result, and nothing else.
import ./lane { Lane }
import ./race { Race }
import ./results { Outcome }
import ./stopwatch { Time }

// `behind` is how long ago the leader was where this swimmer is. A place or a gap is a guess if it
// rests on an estimated time.
pub data Live { place: Int, behind: Time, is_place_a_guess: Bool, is_gap_a_guess: Bool }

pub type Status = swimming(Live) | placed(Outcome) | untimed
pub data Standing { lane: Int, status: Status }

pub fn Status.place_label(self) -> Text {
  match self {
    :swimming(live) => "{mark(live.is_place_a_guess)}{live.place}"
    :placed(outcome) => "{outcome.place}"
    :untimed => "–"
  }
}

// A live gap comes from the fitted motion, so it's only given to a tenth.
pub fn Status.gap_label(self) -> Text {
  match self {
    :swimming(live) if live.place == 1 => ""
    :swimming(live) => "{mark(live.is_gap_a_guess)}+{stopwatch.format_tenths(live.behind)}"
    :placed(outcome) => outcome.gap_label()
    :untimed => ""
  }
}

fn mark(is_guess: Bool) -> Str {
  if is_guess { "~" } else { "" }
}

// Returns those who have finished, then those still swimming, then those whose finish was missed.
pub fn at(race: Race, time: Time) -> List<Standing> {
  var placed = List<(Int, Outcome)>(), swimming = List<(Int, Int)>(), untimed = List<Standing>()
  for index, lane in race.lanes {
    if time < lane.finish().time {
      swimming.push((index, lane.distance(time)))
    } else if race.outcomes[index] is some(outcome) {
      placed.push((index, outcome))
    } else {
      untimed.push(Standing { lane: index, status: :untimed })
    }
  }

  placed.sort_by(((_, outcome)) => outcome.place)
  swimming.sort_by(((_, distance)) => -distance)
  var rows = placed.map(((lane, outcome)) => Standing { lane, status: :placed(outcome) }), place = 0
  for rank, (lane, distance) in swimming {
    if rank == 0 or distance < swimming[rank - 1].1 { place = rows.size + 1 }
    leader = rows.first()?.lane else lane
    rows.push(Standing {
      lane,
      status: :swimming(chase(race.lanes[lane], race.lanes[leader], place, time)),
    })
  }

  rows + untimed
}

fn chase(lane: Lane, leader: Lane, place: Int, time: Time) -> Live {
  leader_was_here = leader.time_to_reach(lane.distance(time))
  is_place_a_guess = lane.rests_on_estimate(time)
  Live {
    place,
    behind: time - leader_was_here,
    is_place_a_guess,
    is_gap_a_guess: is_place_a_guess or leader.rests_on_estimate(leader_was_here),
  }
}

// A race of over 20 minutes is updated less often, to keep its file small.
const most_ticks = 12_000

// When to update the standings: every tenth of a second, and at every touch.
pub fn moments(race: Race) -> List<Time> {
  tenth = stopwatch.second / 10
  end = race.last_touch()
  tick = tenth * end.ceil_div(tenth * most_ticks)
  var times = List<Time>()
  for n in 0..end.ceil_div(tick) { times.push(n * tick) }
  for lane in race.lanes { times.extend(lane.splits.map(split => split.time)) }
  times.sort()
  times.dedup()
  times
}
