// What --legs prints. The times and places that go into it are tested in legs.tests.
import server/scenarios { CommandResult, read_file, run_command }
import ./entry
import ./main { with_sheet }
import ./printout { legend }
import ./race { Race }
import ./report
import ./samples { Meet, relay_sheet }
import ./sheet
import ./stopwatch

fn expect_legs(text: Str, stdout: Str) {
  with_sheet(text, () => {
    expect run_command("sheet --legs") == CommandResult { stdout }
  })
}

test "--legs gives each relay swimmer their own time, place and gap" with scenarios {
  text = """
    pool 25m
    lengths 4
    stroke freestyle
    legs 2
    heat 1
    team Sharks
    swimmer Maya: 14.62 31.05
    swimmer Tom: +0.34 45.10 1:01.25
    heat 1
    team Rays
    swimmer Ida: 15.00 31.80
    swimmer Sam: -0.02 45.80 1:01.70
    """
  stdout = """
    Race replay
    2 × 50 m freestyle relay, 25 m pool

    Leg  Place  Swimmer  Team     Time    Gap
      1      1  Maya     Sharks  31.05
      1      2  Ida      Rays    31.80  +0.75
      2      1  Sam      Rays    29.90
      2      2  Tom      Sharks  30.20  +0.30

    {legend}
    """
  expect_legs(text, stdout)
}

test "legs from all heats are placed together, and ties are in the sheet's order" with scenarios {
  text = """
    pool 25m
    lengths 4
    stroke freestyle
    legs 2
    heat 1
    team Rays
    swimmer Ida: 15.00 31.80
    swimmer Sam: 45.90 1:02.00
    heat 1
    team Pike
    swimmer Bo: 15.40 32.50
    swimmer Lena: 47.20 1:03.90
    heat 2
    team Sharks
    swimmer Maya: 14.62 31.05
    swimmer Tom: 45.10 1:01.25
    heat 2
    team Eels
    swimmer Ana: 15.10 31.80
    swimmer Kit: 46.20 1:02.01
    """
  stdout = """
    Race replay
    2 × 50 m freestyle relay, 25 m pool

    Leg  Place  Swimmer  Team     Time    Gap
      1      1  Maya     Sharks  31.05
      1      2  Ida      Rays    31.80  +0.75
      1      2  Ana      Eels    31.80  +0.75
      1      4  Bo       Pike    32.50  +1.45
      2      1  Sam      Rays    30.20
      2      1  Tom      Sharks  30.20
      2      3  Kit      Eels    30.21  +0.01
      2      4  Lena     Pike    31.40  +1.20

    {legend}
    """
  expect_legs(text, stdout)
}

test "the record is in the heading of --legs, and has no row" with scenarios {
  text = """
    pool 25m
    lengths 8
    stroke medley
    legs 4
    record Rec: 2:09.50
    heat 1
    team Sharks
    swimmer Maya: 16.42 33.90
    swimmer Noor: +0.30 51.10 1:11.25
    swimmer Tom: +0.25 1:25.60 1:42.20
    swimmer Ben: +0.41 1:56.02 2:10.95
    heat 2
    team Marlins
    swimmer Hana: 16.95 34.88
    swimmer Elena: +0.22 52.30 1:12.61
    swimmer Priya: 1:26.25 1:42.30
    swimmer Jo: +0.18 1:54.85 2:09.10
    """
  stdout = """
    Race replay
    4 × 50 m medley relay, 25 m pool
    Club record 2:09.50, Rec

    Leg  Place  Swimmer  Team      Time    Gap
      1      1  Maya     Sharks   33.90
      1      2  Hana     Marlins  34.88  +0.98
      2      1  Noor     Sharks   37.35
      2      2  Elena    Marlins  37.73  +0.38
      3      1  Priya    Marlins  29.69
      3      2  Tom      Sharks   30.95  +1.26
      4      1  Jo       Marlins  26.80
      4      2  Ben      Sharks   28.75  +1.95

    {legend}
    """
  expect_legs(text, stdout)
}

test "a leg's time and gap can be over a minute" with scenarios {
  text = """
    pool 50m
    lengths 4
    stroke freestyle
    legs 2
    heat 1
    team Juniors
    swimmer Kit: 58.00 2:02.50
    swimmer Bo: 2:35.00 3:11.25
    heat 1
    team Seniors
    swimmer Maya: 28.40 59.90
    swimmer Tom: +0.28 1:28.20 1:59.90
    """
  stdout = """
    Race replay
    2 × 100 m freestyle relay, 50 m pool

    Leg  Place  Swimmer  Team        Time       Gap
      1      1  Maya     Seniors    59.90
      1      2  Kit      Juniors  2:02.50  +1:02.60
      2      1  Tom      Seniors  1:00.00
      2      2  Bo       Juniors  1:08.75     +8.75

    {legend}
    """
  expect_legs(text, stdout)
}

test "swimmers of a DQ, DNF or DNS team come last, and keep a completed leg's time" with scenarios {
  text = """
    pool 25m
    lengths 6
    stroke freestyle
    legs 3
    heat 1
    team Eels
    swimmer Zoe: DNS ill
    heat 1
    team Rays
    swimmer Ida: 14.10 29.90
    swimmer Sam: +0.30 44.30 DNF cramp
    heat 1
    team Sharks
    swimmer Maya: 14.62 31.05
    swimmer Noor: 45.10 1:01.25 DQ early takeover
    swimmer Tom: 1:15.20 1:31.00
    heat 2
    team Pike
    swimmer Bo: 15.40 32.50
    swimmer Lena: 47.20 1:03.90
    swimmer Jo: 1:18.50 1:35.00
    heat 2
    team Marlins
    swimmer Hana: 15.00 31.80
    swimmer Elena: 46.90 1:03.80
    swimmer Priya: 1:18.10 1:34.25
    """
  stdout = """
    Race replay
    3 × 50 m freestyle relay, 25 m pool

    Leg  Place  Swimmer  Team      Time    Gap
      1      1  Hana     Marlins  31.80
      1      2  Bo       Pike     32.50  +0.70
      1      -  Zoe      Eels         -
      1      -  Ida      Rays     29.90
      1      -  Maya     Sharks   31.05
      2      1  Lena     Pike     31.40
      2      2  Elena    Marlins  32.00  +0.60
      2      -  Sam      Rays         -
      2      -  Noor     Sharks   30.20
      3      1  Priya    Marlins  30.45
      3      2  Jo       Pike     31.10  +0.65
      3      -  Tom      Sharks   29.75

    {legend}
    """
  expect_legs(text, stdout)
}

test "a leg has no winner if every team is out" with scenarios {
  text = """
    pool 25m
    lengths 2
    stroke freestyle
    legs 2
    heat 1
    team Sharks
    swimmer Maya: 14.62
    swimmer Tom: 29.10 DQ
    heat 1
    team Rays
    swimmer Ida: 14.20
    swimmer Sam: DNF
    """
  stdout = """
    Race replay
    2 × 25 m freestyle relay, 25 m pool

    Leg  Place  Swimmer  Team     Time  Gap
      1      -  Maya     Sharks  14.62
      1      -  Ida      Rays    14.20
      2      -  Tom      Sharks  14.48
      2      -  Sam      Rays        -

    {legend}
    """
  expect_legs(text, stdout)
}

test "--legs marks estimated, doubtful and untimed legs, and warns as --results does"
    with scenarios {
  others = """
    team Rays
    swimmer Ida: 13.00 ?
    swimmer Sam: 41.00 56.00
    swimmer Bo: 1:09.00 1:24.00
    swimmer Jo: 1:37.00 1:52.00
    team Eels
    swimmer Ana: ? ?
    swimmer Kit: ? ?
    swimmer Zoe: ? ?
    swimmer Ben: ? ?
    """
  stdout = """
    Race replay
    4 × 50 m freestyle relay, 25 m pool
    Club record 2:00.00, Otters

    Leg  Place  Swimmer  Team      Time    Gap
      1      1  Maya     Sharks   31.00
      1      -  Ida      Rays    ~27.58
      1      -  Ana      Eels         ?
      2      1  Tom      Sharks  41.00!
      2      -  Sam      Rays    ~28.42
      2      -  Kit      Eels         ?
      3      1  Priya    Sharks  21.00!
      3      2  Bo       Rays     28.00  +7.00
      3      -  Zoe      Eels         ?
      4      1  Jo       Rays     28.00
      4      2  Leo      Sharks   31.00  +3.00
      4      -  Ben      Eels         ?

    {legend}
    """
  sharks = relay_sheet(4, ["14.50 31.00, 45.50 1:12.00, 1:16.50 1:33.00, 1:47.50 2:04.00"])
  with_sheet("record Otters: 2:00.00\n{sharks}{others}", () => {
    stderr = run_command("sheet --results").stderr
    expect stderr.lines().size == 2
    expect run_command("sheet --legs") == CommandResult { stdout, stderr }
    expect run_command("sheet --legs -o saved") == CommandResult { stderr }
    expect read_file("saved") == stdout
  })
}

test "untimed and estimated legs are listed together, in the sheet's order" with scenarios {
  text = """
    pool 25m
    lengths 4
    stroke freestyle
    legs 2
    heat 1
    team Eels
    swimmer Ana: ? ?
    swimmer Kit: ? ?
    heat 1
    team Rays
    swimmer Ida: 12.50 26.50
    swimmer Sam: 39.00 ?
    heat 1
    team Sharks
    swimmer Maya: ? 31.05
    swimmer Tom: -0.08 45.10 1:01.25
    """
  stdout = """
    Race replay
    2 × 50 m freestyle relay, 25 m pool

    Leg  Place  Swimmer  Team      Time    Gap
      1      1  Ida      Rays     26.50
      1      2  Maya     Sharks   31.05  +4.55
      1      -  Ana      Eels         ?
      2      1  Tom      Sharks   30.20
      2      -  Kit      Eels         ?
      2      -  Sam      Rays    ~26.50

    {legend}
    """
  stderr = "race-replay: line 6: check Eels: no time was recorded\n"
    + "race-replay: line 16: check Tom: left 0.08 before the touch\n"
  with_sheet(text, () => {
    expect run_command("sheet --legs") == CommandResult { stdout, stderr }
  })
}

test "legs that nobody reached have no rows, however many there are" {
  event = "pool 25m\nlengths 1000000000000\nlegs 1000000000000"
  race = Race(sheet.parse("{event}\nteam Rays\nswimmer Ida: 14.20\nswimmer Sam: DNF"))
  expect printout.rows(report.render_legs(race)) == ["1 - Ida Rays 14.20", "2 - Sam Rays -"]
}

test "a name in --legs can't send codes to the terminal" {
  name = "Ada\u{1B}[8m"
  team = "team {name}\nswimmer {name}: 14\nswimmer Bo: 29"
  printed = report.render_legs(samples.fifty("legs 2\n{team}"))
  expect printed.count("Ada") == 3 and not printed.contains("\u{1B}")
}

fn unmarked(time: Str) -> Int {
  stopwatch.parse(time.trim_prefix("~").trim_suffix("!")) else panic("expected a time")
}

// A leg's time as the coach would subtract it from a team's column of splits.
fn subtracted(splits: [Text], leg: Int, walls: Int) -> Text {
  start: Text = if leg == 0 { "0" } else { splits[leg * walls - 1] }
  end = splits[leg * walls + walls - 1]
  if end == "-" or end == "?" { return end }

  estimate = if (start + end).contains("~") { "~" } else { "" }
  own = splits[leg * walls..leg * walls + walls].join("")
  doubt = if (start + own).contains("!") { "!" } else { "" }
  "{estimate}{stopwatch.format(unmarked(end) - unmarked(start))}{doubt}"
}

// A slow model of the rows of --legs, which works from the splits that --results prints.
fn legs_by_hand(race: Race) -> List<Text> {
  columns = printout.columns(report.render(race))
  var rows = List<Text>()
  for leg in 0..race.event.legs {
    var counted = List<(Int, Int, Text)>(), unplaced = List<Text>(), ruled_out = List<Text>()
    for index, team in race.entries {
      own = team.legs.get(leg) else continue
      time = subtracted(columns[index], leg, race.event.lengths / race.event.legs)
      cells = "{own.swimmer} {team.name} {time}"
      if team.ruling is not none {
        ruled_out.push(cells)
      } else if time == "?" or time.starts_with("~") {
        unplaced.push(cells)
      } else {
        counted.push((unmarked(time), index, cells))
      }
    }

    counted.sort()
    var place = 1
    for at, (time, _, cells) in counted {
      if at > 0 and time > counted[at - 1].0 { place = at + 1 }
      gap: Text = if place == 1 { "" } else { " +{stopwatch.format(time - counted[0].0)}" }
      rows.push("{leg + 1} {place} {cells}{gap}")
    }

    for cells in unplaced + ruled_out { rows.push("{leg + 1} - {cells}") }
  }

  rows
}

test "any sheet's legs are what the coach would work out by hand" (gala: Meet) {
  everyone = sheet.parse(each(gala, gala.without_codes()).text())

  // A twin of the first team ties with it in every leg.
  twin = entry.Entry { ..everyone.entries[0], name: "Twin" }
  race = Race(sheet.Sheet { ..everyone, entries: everyone.entries + [twin] })
  expect printout.rows(report.render_legs(race)) == legs_by_hand(race)
}

test "a placed team's printed legs add up to its printed time" (meet: Meet) {
  race = each(meet, meet.without_codes()).race()
  rows = printout.words(report.render_legs(race))
  for words in printout.words(report.render(race)) {
    [place, team, time, ..] = words else panic("a row has a place, a name and a time")
    if place == "-" { continue }
    expect rows.filter(row => row[3] == team).sum(row => unmarked(row[4])) == unmarked(time)
  }
}
