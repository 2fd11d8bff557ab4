// The result and the splits, or a relay's legs, as plain text.
import printf
import unicode { Align }
import ./lane { Lane }
import ./legs
import ./race { Race, only_winners_have_no_gap }
import ./results { Outcome }
import ./entry { Entry }

const legend = "~ estimated, and never counted   ! doubtful, but used as recorded\n"

pub fn render(race: Race) -> Text {
  [heading(race), results_table(race), splits_table(race), legend].join("\n")
}

pub fn render_legs(race: Race) -> Text { [heading(race), legs_table(race), legend].join("\n") }

fn heading(race: Race) -> Text {
  var lines: List<Text> = [race.title, race.subtitle()]
  if race.record_caption() is some(caption) { lines.push(caption) }
  lines.map(line => "{printf.replace_control_chars(line)}\n").join("")
}

fn results_table(race: Race) -> Text {
  headings: List<Text> = ["Place", "Name", "Heat", "Time", "Gap"]
  unicode.format_table([headings] + result_rows(race), [:right, :left, :left, :right, :right])
}

fn result_rows(race: Race) -> List<List<Text>> {
  claim result.size == race.lanes.size
  claim every position, index in finishing_order(race) {
    shows_result(result[position], race, index)
  }

  finishing_order(race).map(index => result_row(race, index))
}

fn finishing_order(race: Race) -> List<Int> {
  claim is_permutation(result, range_list(0, race.lanes.size))
  claim results.is_in_order_of_place(result, race.outcomes)

  everyone = List.filled_by(race.lanes.size, index => index)
  results.by_place(everyone, race.outcomes, index => race.entries[index].unplaced_rank())
}

spec fn shows_result(row: [Text], race: Race, index: Int) -> Bool {
  entry = race.entries.get(index) else return false
  [place, name, _, time, gap, remark] = row else return false
  name == entry.name
    and shows_wall(time, race, index, race.event.lengths - 1)
    and remark == race.remark(index)
    and match race.outcomes[index] {
      some(outcome) => outcome.is_shown_as(place, gap)
      none => place == "-" and gap == ""
    }
}

fn result_row(race: Race, index: Size) -> List<Text> {
  claim shows_result(result, race, index)

  entry = race.entries[index]
  time = wall_label(race, index, race.event.lengths - 1)

  // The gap is left out when it's zero, which is just for first place.
  proof only_winners_have_no_gap(race, index)
  (place, gap) = place_and_gap(race.outcomes[index])
  [place, entry.name, entry.heat, time, gap, race.remark(index)]
}

fn place_and_gap(earned: Outcome?) -> (Text, Text) {
  outcome = earned else return ("-", "")
  ("{outcome.place}", outcome.gap_label())
}

fn splits_table(race: Race) -> Text {
  var rows: List<List<Text>> = [["Wall"]]
  for entry in race.entries { rows[0].push(entry.name) }
  for wall in 0..race.event.lengths { rows.push(split_row(race, wall)) }

  unicode.format_table(rows, List.filled(race.lanes.size + 1, Align.right))
}

fn split_row(race: Race, wall: Size) -> List<Text> {
  claim every index in 0..race.lanes.size {
    result.get(index + 1) is some(cell) and shows_wall(cell, race, index, wall)
  }

  [race.event.wall_name(wall)]
    + List.filled_by(race.lanes.size, index => wall_label(race, index, wall))
}

// Nobody is given a time, or even a ?, at a wall that they didn't reach.
spec fn shows_wall(cell: Str, race: Race, index: Int, wall: Size) -> Bool {
  entry = race.entries.get(index) else return false
  if wall < entry.times.size {
    cell == (race.lanes[index]?.label(wall) else "?")
  } else {
    cell == "-"
  }
}

fn wall_label(race: Race, index: Int, wall: Size) -> Text {
  if wall >= race.entries[index].times.size { return "-" }
  race.lanes[index]?.label(wall) else "?"
}

fn legs_table(race: Race) -> Text {
  var rows: List<List<Text>> = [["Leg", "Place", "Swimmer", "Team", "Time", "Gap"]]

  // This is fewer than the event has if every team stopped short.
  listed = race.entries.map(entry => entry.legs.size).max() else panic("a sheet has an entry")
  for leg in 0..listed { rows.append(leg_rows(race, leg)) }

  unicode.format_table(rows, [:right, :right, :left, :left, :right, :right])
}

spec fn shows_leg(row: [Text], entry: Entry, leg: Int, time_label: Str, earned: Outcome?) -> Bool {
  [number, place, swimmer, team, time, gap] = row else return false
  own = entry.legs.get(leg) else return false
  number == "{leg + 1}"
    and swimmer == own.swimmer
    and team == entry.name
    and time == time_label
    and match earned {
      some(outcome) => outcome.is_shown_as(place, gap)
      none => place == "-" and gap == ""
    }
}

fn leg_rows(race: Race, leg: Size) -> List<List<Text>> {
  spec outcomes = legs.outcomes(race, leg)
  spec teams = legs.order(race, leg, outcomes)
  claim result.size == teams.size
  claim every position, team in teams {
    shows_leg(
      result[position],
      race.entries[team],
      leg,
      legs.time_label(race, team, leg),
      outcomes[team],
    )
  }

  earned = legs.outcomes(race, leg)
  legs.order(race, leg, earned).map(team => leg_row(race, team, leg, earned[team]))
}

fn leg_row(race: Race, team: Size, leg: Size, earned: Outcome?) -> List<Text> {
  entry = race.entries[team]
  (place, gap) = place_and_gap(earned)
  ["{leg + 1}", place, entry.legs[leg].swimmer, entry.name, legs.time_label(race, team, leg), gap]
}
