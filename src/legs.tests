import ./samples { relay }

const steady = "14 30, 44.50 61, 76 93"

fn labels(team: Str) -> List<Text> {
  race = relay(3, [team, steady])
  List.filled_by(race.entries[0].legs.size, leg => time_label(race, 0, leg))
}

test "a leg runs from touch to touch, whatever the takeover was" {
  takeover = each("", "+0.40", "-0.02", "-0.50", "+2.50")  // The last two are doubtful.
  expect labels("14 30, {takeover} 44.50 61, 76 93") == ["30.00", "31.00", "32.00"]
}

test "a leg is an estimate if a wall at either end was missed, and not one in the middle" {
  expect labels("? 30, ? 61, ? 93") == ["30.00", "31.00", "32.00"]
  expect labels("14 ?, 44 60, 74 90") == ["~29.70", "~30.30", "30.00"]
  expect labels("14 30, 44 60, ? ?") == ["30.00", "30.00", "~30.29"]
}

test "a leg is doubtful if a wall in it or at either end is" {
  expect labels("14 30, 50 60, 74 90") == ["30.00", "30.00!", "30.00"]
  expect labels("15 31.50, 48 56, ? 95.50")[1] == "24.50!"
  expect labels("14 30, 44 70, 74 90") == ["30.00", "40.00!", "20.00!"]
  expect labels("14 30, 44 60, 74 80") == ["30.00", "30.00", "20.00!"]
}

test "a leg from a missed wall to a doubtful one has both marks" {
  expect labels("14 30, 44 ?, 74 80")[2] == "~13.64!"  // From ~1:06.36 to 1:20.00!
}

test "only a completed leg has a time, and an untimed team's is unknown" {
  expect labels("14 30, 44.50 61 DQ, 76 93") == ["30.00", "31.00", "32.00"]
  expect labels("14 30, {each("", "44", "?")} DNF") == ["30.00", "-"]
  expect labels("DNS") == ["-"]
  expect labels("? ?, ? ?, ? ? {each("", "DQ")}") == ["?", "?", "?"]
  expect labels("? ?, ? DNF") == ["?", "-"]
}

// Each listed team's position on the sheet, its place and its gap.
fn listed(race: Race, leg: Size) -> List<(Int, Int?, Time?)> {
  earned = outcomes(race, leg)
  order(race, leg, earned).map(team => (team, earned[team]?.place, earned[team]?.behind))
}

test "each leg is placed by its own times, and a tie skips the next place" {
  race = relay(3, ["15 32, 46 62, 76 92", "15 31, 46 63, 77 93", steady, "15 31, 45 61.01, 76 93"])
  expect listed(race, 0) == [(2, 1, 0), (1, 2, 100), (3, 2, 100), (0, 4, 200)]
  expect listed(race, 1) == [(0, 1, 0), (3, 2, 1), (2, 3, 100), (1, 4, 200)]
}

test "a fast estimate takes no place, and the team's recorded legs still do" {
  missed_change = relay(3, ["12 ?, 38 52, 64 78", steady])
  expect listed(missed_change, each(0, 1)) == [(1, 1, 0), (0, none, none)]
  expect listed(missed_change, 2) == [(0, 1, 0), (1, 2, 600)]

  missed_finish = relay(3, ["12 26, 38 52, 64 ?", steady])
  expect listed(missed_finish, 1) == [(0, 1, 0), (1, 2, 500)]
  expect listed(missed_finish, 2) == [(1, 1, 0), (0, none, none)]
}

test "a doubtful leg still takes its place" {
  expect listed(relay(3, [steady, "14 30, 44 70, 74 90"]), 2) == [(1, 1, 0), (0, 2, 1200)]
}

test "DQ, DNF and DNS come last in the sheet's order, below estimated and untimed legs" {
  race = relay(3, [
    "DNS",
    "12 26, DNF",
    "? ?, ? ?, ? ?",
    "12 26, 38 52, 64 78 DQ",
    "12 ?, 38 52, 64 78",
    steady,
  ])
  expect listed(race, 0).map(row => row.0) == [5, 2, 4, 0, 1, 3]
  expect listed(race, 1).map(row => row.0) == [5, 2, 4, 1, 3]
  expect listed(race, 2).map(row => row.0) == [4, 5, 2, 3]
  expect outcomes(race, each(0, 1))
    == [none, none, none, none, none, Outcome { place: 1, behind: 0 }]
}
