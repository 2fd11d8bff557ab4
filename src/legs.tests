import ./sheet

// A 3 × 50 m relay. Each team is written as its swimmers' times, with commas between swimmers.
fn relay(teams: [Str]) -> Race {
  var text = "pool 25m\nlengths 6\nlegs 3\n"
  for team in teams {
    text.add("team Rays\n")
    for times in team.split(',') { text.add("swimmer Ada: {times}\n") }
  }

  Race(sheet.parse(text))
}

const steady = "14 30, 44.50 61, 76 93"

fn labels(team: Str) -> List<Text> {
  race = relay([team, steady])
  List.filled_by(race.entries[0].legs.size, leg => time_label(race, 0, leg))
}

test "a leg runs from touch to touch, whatever the takeover was" {
  takeover = each("", "+0.40", "-0.02", "-0.50", "+2.50")  // The last two are doubtful.
  expect labels("14 30, {takeover} 44.50 61, 76 93") == ["30.00", "31.00", "32.00"]
}

test "a leg is an estimate if a wall at either end was missed, and not one in the middle" {
  expect labels("? 30, ? 61, ? 93") == ["30.00", "31.00", "32.00"]
  expect labels("14 ?, 44 60, 74 90") == ["~29.70", "~30.30", "30.00"]
  expect labels("14 30, 44 60, ? ?") == ["30.00", "30.00", "~30.29"]
}

test "a leg is doubtful if a wall at either end is, and not one in the middle" {
  expect labels("14 30, 50 60, 74 90") == ["30.00", "30.00", "30.00"]
  expect labels("14 30, 44 70, 74 90") == ["30.00", "40.00!", "20.00!"]
  expect labels("14 30, 44 60, 74 80") == ["30.00", "30.00", "20.00!"]
}

test "a leg from a missed wall to a doubtful one has both marks" {
  expect labels("14 30, 44 ?, 74 80")[2] == "~13.64!"  // From ~1:06.36 to 1:20.00!
}

test "only a completed leg has a time, and an untimed team's is unknown" {
  expect labels("14 30, 44.50 61 DQ, 76 93") == ["30.00", "31.00", "32.00"]
  expect labels("14 30, {each("", "44", "?")} DNF") == ["30.00", "-"]
  expect labels("DNS") == ["-"]
  expect labels("? ?, ? ?, ? ? {each("", "DQ")}") == ["?", "?", "?"]
  expect labels("? ?, ? DNF") == ["?", "-"]
}
