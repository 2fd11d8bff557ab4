// Who is where at a moment of the race. A finisher's standing is their result, and nothing else.
import ./lane { Lane }
import ./race { Race, only_winners_have_no_gap }
import ./results { Outcome }
import ./stopwatch { Time }

// `behind` is how long ago the leader was where this swimmer is. A place or a gap is a guess if it
// rests on an estimated time.
pub data Live { place: Int, behind: Time, is_place_a_guess: Bool, is_gap_a_guess: Bool }

pub type Status = swimming(Live) | placed(Outcome) | unplaced

// `index` is the lane's position in the race.
pub data Standing { index: Int, status: Status }

pub fn Status.place_label(self) -> Text {
  claim result.starts_with("~") == (self is :swimming(live) and live.is_place_a_guess)
  claim if self is :swimming(live) { result == "{live.place}" or result == "~{live.place}" }

  match self {
    :swimming(live) => "{mark(live.is_place_a_guess)}{live.place}"
    :placed(outcome) => "{outcome.place}"
    :unplaced => "–"
  }
}

// A live gap comes from the fitted motion, so it's only given to a tenth.
pub fn Status.gap_label(self) -> Text {
  claim result.starts_with("~")
    == (self is :swimming(live) and live.place != 1 and live.is_gap_a_guess)

  match self {
    :swimming(live) if live.place == 1 => ""
    :swimming(live) => "{mark(live.is_gap_a_guess)}+{stopwatch.format_tenths(live.behind)}"
    :placed(outcome) => outcome.gap_label()
    :unplaced => ""
  }
}

fn mark(is_guess: Bool) -> Str {
  if is_guess { "~" } else { "" }
}

// A lane is swimming until its finish, and then has just the outcome that its recorded time earned.
// An entry with no recorded time never has a place or a gap.
spec fn Standing.is_true_to(self, race: Race, leader_index: Int, time: Time) -> Bool {
  swim = race.lanes.get(@index) else return false
  lane = swim else return @status is :unplaced
  match @status {
    :swimming(live) => time < lane.last_split().time
      and race.lanes.get(leader_index) is some(some(leader))
      and live.is_true_to(lane, leader, time)
    :placed(outcome) => time >= lane.last_split().time and race.outcomes[@index] == outcome
    :unplaced => time >= lane.last_split().time and race.outcomes[@index] is none
  }
}

// The gap is how long ago the leader first got this far, and it's a guess if either position is.
spec fn Live.is_true_to(self, lane: Lane, leader: Lane, time: Time) -> Bool {
  then = time - @behind
  then >= 0
    and leader.distance(then) >= lane.distance(time)
    and (if then > 0 { leader.distance(then - 1) < lane.distance(time) })
    and @is_place_a_guess == lane.is_near_missed_wall(time)
    and @is_gap_a_guess == (lane.is_near_missed_wall(time) or leader.is_near_missed_wall(then))
}

// Nobody is below a row that they're beating. A live place is the row's number, unless it's a tie.
spec fn Standing.belongs_below(self, above: Standing, number: Int, race: Race, time: Time) -> Bool {
  if @status is :unplaced { return true }

  some(some(lane)) = race.lanes.get(@index) else return false
  some(some(rival)) = race.lanes.get(above.index) else return false
  match (above.status, @status) {
    (:placed(theirs), :placed(own)) => theirs.place <= own.place
    (:placed(_), :swimming(own)) => own.place == number
    (:swimming(theirs), :swimming(own)) => rival.distance(time) >= lane.distance(time)
      and own.place
        == if rival.distance(time) == lane.distance(time) { theirs.place } else { number }
    else => false
  }
}

// Returns those who have finished, then those still swimming, then those who get no place.
pub fn at(race: Race, time: Time) -> List<Standing> {
  claim result.size == race.lanes.size
  claim every index in 0..race.lanes.size {
    any row in result { row.index == index }
  }

  claim every row in result { row.is_true_to(race, result[0].index, time) }
  claim if result.first()?.status is some(:swimming(live)) { live.place == 1 }
  claim every n in 1..result.size { result[n].belongs_below(result[n - 1], n + 1, race, time) }

  Groups { placed, swimming, unplaced } = sorted_groups(race, time)
  var rows = placed.map(((index, outcome)) => Standing { index, status: :placed(outcome) })
  var place = 0
  for rank, (index, distance) in swimming {
    invariant rows.size == placed.size + rank
    invariant every n, one in placed { rows[n].index == one.0 and rows[n].status is :placed(_) }
    invariant every n in 0..rank { rows[placed.size + n].index == swimming[n].0 }
    invariant if rank > 0 {
      rows[rows.size - 1].status is :swimming(live) and live.place == place
    }

    invariant every row in rows { row.is_true_to(race, rows[0].index, time) }
    invariant every n in 1..rows.size { rows[n].belongs_below(rows[n - 1], n + 1, race, time) }

    if rank == 0 or distance < swimming[rank - 1].1 { place = rows.size + 1 }
    lane = race.lanes[index] else panic("whoever is swimming was timed")
    leader = race.lanes[rows.first()?.index else index] else panic("the leader was timed")
    rows.push(Standing { index, status: :swimming(chase(lane, leader, place, time)) })
  }

  rows + unplaced.map(index => Standing { index, status: :unplaced })
}

// The lanes' indexes at one moment, with the outcome if it's placed, or the distance if swimming.
type Groups { placed: List<(Size, Outcome)>, swimming: List<(Size, Int)>, unplaced: List<Size> }

// Each of the first `count` lanes is in its own group, and no others are there.
spec fn Groups.holds(self, race: Race, count: Int, time: Time) -> Bool {
  count <= race.lanes.size
    and @placed.size + @swimming.size + @unplaced.size == count
    and (every index in 0..count {
      (any one in @placed { one.0 == index })
        or (any one in @swimming { one.0 == index })
        or (any one in @unplaced { one == index })
    })
    and (every (index, outcome) in @placed {
      index < count
        and race.lanes[index] is some(lane)
        and time >= lane.last_split().time
        and race.outcomes[index] == outcome
    })
    and (every (index, distance) in @swimming {
      index < count
        and race.lanes[index] is some(lane)
        and time < lane.last_split().time
        and distance == lane.distance(time)
    })
    and (every index in @unplaced {
      index < count
        and (if race.lanes[index] is some(lane) { time >= lane.last_split().time })
        and race.outcomes[index] is none
    })
}

fn sorted_groups(race: Race, time: Time) -> Groups {
  claim result.holds(race, race.lanes.size, time)
  claim every n in 1..result.placed.size {
    result.placed[n - 1].1.place <= result.placed[n].1.place
  }

  claim every n in 1..result.swimming.size { result.swimming[n - 1].1 >= result.swimming[n].1 }

  var groups = Groups { placed: [], swimming: [], unplaced: [] }
  for index, swim in race.lanes {
    invariant groups.holds(race, index, time)

    if swim is some(lane) and time < lane.last_split().time {
      groups.swimming.push((index, lane.distance(time)))
    } else if race.outcomes[index] is some(outcome) {
      groups.placed.push((index, outcome))
    } else {
      groups.unplaced.push(index)
    }
  }

  groups.placed.sort_by(((_, outcome)) => outcome.place)
  groups.swimming.sort_by(((_, distance)) => -distance)
  groups.unplaced.sort_by(index => race.entries[index].unplaced_rank())
  groups
}

fn chase(lane: Lane, leader: Lane, place: Int, time: Time) -> Live {
  proved require lane.distance(time) <= leader.distance(time)
  claim result.place == place, result.is_true_to(lane, leader, time)

  leader_was_here = leader.time_to_reach(lane.distance(time))
  is_place_a_guess = lane.rests_on_estimate(time)
  Live {
    place,
    behind: time - leader_was_here,
    is_place_a_guess,
    is_gap_a_guess: is_place_a_guess or leader.rests_on_estimate(leader_was_here),
  }
}

// From a lane's finish on, its row reads as its line in the printed result does. An untimed
// entry's row does from the start.
pub proof fn a_finisher_is_shown_their_result(race: Race, time: Time, row: Standing) {
  require at(race, time).has(row), 0 <= row.index < race.lanes.size

  claim if time >= (race.lanes[row.index]?.last_split().time else 0) {
    match race.outcomes[row.index] {
      some(outcome) => outcome.is_shown_as(row.status.place_label(), row.status.gap_label())
      none => row.status.place_label() == "–" and row.status.gap_label() == ""
    }
  }
}

// A race of over 20 minutes is updated less often, to keep its file small.
const most_ticks = 12_000

// When to update the standings: every tenth of a second, and at every touch.
pub fn moments(race: Race) -> List<Time> {
  tenth = stopwatch.second / 10
  end = race.last_touch()
  tick = tenth * end.ceil_div(tenth * most_ticks)
  var times = List<Time>()
  for n in 0..end.ceil_div(tick) { times.push(n * tick) }
  for swim in race.lanes {
    if swim is some(lane) { times.extend(lane.splits.map(split => split.time)) }
  }

  times.sort()
  times.dedup()
  times
}
