import server/scenarios { CommandResult, run_command }
import ./main { heats, with_sheet }
import ./printout { legend }
import ./race { Race }
import ./report
import ./samples { Meet, fifty_header, relay_header }

// Returns the line and the message of a sheet's mistake.
fn refusal(text: Str) -> (Int?, Text) {
  _ = parse(text) catch mistake { return (mistake.line, mistake.message) }
  panic("the sheet was accepted")
}

test "reads swimmers from several heats" {
  sheet = parse("""
    # Tuesday's gala
    title Sprint night: final
    Pool 33.33 M
    lengths 2
    stroke Butterfly

    swimmer Ada  King: 29.5 1:02.50
    heat 2
    swimmer Bo #2: ? 61
    """)

  expect sheet.title == "Sprint night: final"
  expect sheet.event.name() == "67 m butterfly"
  expect sheet.entries.map(one => "{one.name}/{one.heat}/{one.legs[0].line}")
    == ["Ada King//7", "Bo #2/2/9"]
  expect sheet.entries[0].times == [2950, 6250]
  expect sheet.entries[1].times == [none, 6100]
}

test "reads a sheet that was pasted from a spreadsheet on Windows" {
  sheet = parse("\u{FEFF}pool\t25yd\r\nlengths\t2\r\nswimmer\tAda:\t14\u{A0}30\r\n")
  expect sheet.entries[0].times == [1400, 3000]
}

test "a sheet from a spreadsheet has its walls named to the nearest meter" with scenarios {
  text = "\u{FEFF}Pool\t33.33 M\r\nLENGTHS\t3\r\nstroke\tBackstroke\r\n"
    + "heat\t1\r\nswimmer\tMaya:\t?\t52\t78.5\r\n"
  stdout = """
    Race replay
    100 m backstroke, 33.33 m pool

    Place  Name  Heat     Time  Gap
        1  Maya  1     1:18.50

     Wall     Maya
     33 m   ~25.43
     67 m    52.00
    100 m  1:18.50

    {legend}
    """
  with_sheet(text, () => {
    expect run_command("sheet --results") == CommandResult { stdout }
  })
}

test "says what's wrong with the event" {
  expect refusal("") == (none, "the sheet needs a line such as 'pool 25m'")
  expect refusal("pool 25m") == (none, "the sheet needs a line such as 'lengths 4'")
  expect refusal(fifty_header) == (none, "the sheet has no swimmers")
  expect refusal("pool {each("25", "0m", "1001m", "-25m")}").0 == 1
  expect refusal("pool 25m\nlengths 0") == (2, "'lengths' needs a whole number, 1 or more")
  expect refusal("{fifty_header}pool 50m") == (3, "there's already a 'pool' line")
  expect refusal("{fifty_header}stroke medley") == (3, "a medley needs a multiple of 4 lengths")
  expect refusal("{fifty_header}stroke paddle").0 == 3
  expect refusal("{fifty_header}heat") == (3, "nothing follows 'heat'")
}

test "says what's wrong with a swimmer" {
  expect refusal("{fifty_header}Ada: 14 30").1.starts_with("'Ada:' can't begin a line")
  expect refusal("{fifty_header}swimmer {each("Ada 1:02.5 2:10", ": 14 30")}").1
    .starts_with("expected a name")
  expect refusal("{fifty_header}swimmer Ada: 30")
    == (3, "expected 2 times but found 1. Write ? for a missed wall")
  expect refusal("{fifty_header}swimmer Ada: 14 3o")
    == (3, "'3o' isn't a time under 24 hours, such as 31.20 or 1:02.50")
}

test "reads relay teams, whose takeovers may be late, early or untimed" {
  sheet = parse(
    relay_header(2) + """
      team Sharks
      swimmer Ada: 14 ?
      swimmer Bo: +0.3 44 60
      team Rays
      swimmer Cy: 15 31
      swimmer Di: -0.02 45 61
      team Eels
      swimmer Ed: 15 31
      swimmer Flo: 45 61
      """
  )

  expect sheet.entries.map(team => team.name) == ["Sharks", "Rays", "Eels"]
  expect sheet.entries[0].times == [1400, none, 4400, 6000]
  expect sheet.entries[0].legs[1] == Leg { swimmer: "Bo", line: 6, takeover: :after_touch(30) }
  expect sheet.entries[1].legs[1].takeover == :before_touch(2)
  expect sheet.entries[2].legs[1].takeover is none
}

test "says what's wrong with a relay" {
  expect refusal("{fifty_header}legs 3") == (3, "the lengths don't divide into 3 equal legs")
  expect refusal("{fifty_header}team Rays") == (3, "a relay needs a line such as 'legs 4'")
  expect refusal("{fifty_header}swimmer Ada: +0.3 14 30").1
    .starts_with("only a relay's later swimmers")
  expect refusal("{relay_header(2)}stroke medley") == (4, "a medley relay needs 4 legs")
  expect refusal("{relay_header(2)}swimmer Ada: 14 30")
    == (4, "a relay swimmer goes below a 'team' line")
  expect refusal("{relay_header(2)}team Rays\nswimmer Ada: 14 30")
    == (4, "Rays needs 2 swimmers but has 1")
}

test "a record has its finishing time, with or without splits" {
  text = "{fifty_header}swimmer Ada: 14 30\nrecord Ida, 2019:"
  expect parse("{text} 28.5").record?.times == [none, 2850]
  expect parse("{text} 13 28.5").record?.times == [1300, 2850]
  expect refusal("{text} {each("?", "13 ?")}") == (4, "the record needs its finishing time")
}

test "any sheet reads back as it was written" (meet: Meet) {
  sheet = parse(meet.text())
  expect sheet.event == meet.event()
  expect sheet.entries.map(entry => entry.times) == meet.teams.map(team => team.times(sheet.event))
  expect sheet.record?.times
    == meet.record.map(team => team.whole_swim(sheet.event, is_record: true))
  for index, entry in sheet.entries {
    team = meet.teams[index]
    expect entry.ruling?.code == team.code
    expect entry.legs.map(leg => leg.takeover) == List.filled_by(team.legs(sheet.event), leg => {
      if leg * sheet.event.lengths_per_leg() < entry.times.size { team.takeover(leg) } else { none }
    })
  }
}

test "a damaged sheet is replayed or refused" (position: u16, new_byte: u8?) {
  var bytes = copy heats.bytes
  index = Int(position) % bytes.size
  if new_byte is some(byte) { bytes[index] = byte } else { bytes.truncate(index) }
  race = Race(parse(bytes.utf8_lossy())) catch _ { return }
  expect report.render(race).contains("Place")
}

test "a comment ends at a lone carriage return" with scenarios {
  swimmers = "swimmer Maya: 14.62 31.05\n# lane 2\rswimmer Zoe: 13.71 30.02\n"
  stdout = """
    Race replay
    50 m freestyle, 25 m pool

    Place  Name  Heat   Time    Gap
        1  Zoe   1     30.02
        2  Maya  1     31.05  +1.03

    Wall   Maya    Zoe
    25 m  14.62  13.71
    50 m  31.05  30.02

    {legend}
    """
  with_sheet("pool 25m\nlengths 2\nheat 1\n{swimmers}", () => {
    expect run_command("sheet --results") == CommandResult { stdout }
  })
}

test "a comment or a heat's name ends at a pasted line break" with scenarios {
  text = "pool 25m\nlengths 2\nheat 1\nswimmer Tom: 15.00 31.00\n"
    + "# lane 4\u{2028}swimmer Maya: 14.00 30.00\n"
    + "# lane 5\u{2029}swimmer Ida: 15.50 32.00\n"
    + "heat 2\u{B}swimmer Zoe: 16.00 33.00\n"
    + "# lane 4\u{C}swimmer Sam: 16.50 34.00\n"
    + "# lane 5\u{85}swimmer Ben: 17.00 35.00\n"
  stdout = """
    Race replay
    50 m freestyle, 25 m pool

    Place  Name  Heat   Time    Gap
        1  Maya  1     30.00
        2  Tom   1     31.00  +1.00
        3  Ida   1     32.00  +2.00
        4  Zoe   2     33.00  +3.00
        5  Sam   2     34.00  +4.00
        6  Ben   2     35.00  +5.00

    Wall    Tom   Maya    Ida    Zoe    Sam    Ben
    25 m  15.00  14.00  15.50  16.00  16.50  17.00
    50 m  31.00  30.00  32.00  33.00  34.00  35.00

    {legend}
    """
  with_sheet(text, () => {
    expect run_command("sheet --results") == CommandResult { stdout }
  })
}

test "each kind of line ending counts once in a message" with scenarios {
  stderr = "race-replay: line 5: 'oops' isn't a time under 24 hours, such as 31.20 or 1:02.50\n"
  text = "pool 25m\r\nlengths 2\r\rswimmer Maya: 14.62 31.05\nswimmer Zoe: 13.71 oops\r"
  with_sheet(text, () => {
    expect run_command("sheet --results") == CommandResult { exit_code: 1, stderr }
  })
}

table Ending          | text: Str {
  lf                  | "\n"
  cr_lf               | "\r\n"
  cr                  | "\r"
  vertical_tab        | "\u{B}"
  form_feed           | "\u{C}"
  next_line           | "\u{85}"
  line_separator      | "\u{2028}"
  paragraph_separator | "\u{2029}"
}

// How a line ends, and whether a blank line or a comment follows it.
data Break { ending: Ending, has_blank: Bool, comment_ending: Ending? }
type Breaks = List<Break> where it.size > 0

test "any sheet reads the same, with the same line numbers, however its lines end" (
  meet: Meet,
  breaks: Breaks,
) {
  var lines = List<(Text, Ending)>()
  for at, line in meet.text().lines() {
    after = breaks[at % breaks.size]
    lines.push((line, after.ending))
    if after.has_blank { lines.push(("", after.ending)) }
    if after.comment_ending is some(ending) { lines.push(("# a comment", ending)) }
  }

  mixed = lines.map(((line, ending)) => line + ending.text).join("")
  expect parse(mixed) == parse(lines.map(((line, _)) => line).join("\n"))
  expect refusal("{mixed}oops").0 == lines.size + 1
}

test "a DQ follows the times, in capitals or not, and the rest of the line is its reason" {
  reason = each("", "false start", "15 m underwater", "-0.08", "turn 2: DNF at 14.5")
  ada = parse("{fifty_header}swimmer Ada: 14 ? {each("DQ", "dq", "Dq")} {reason}").entries[0]
  expect ada.times == [1400, none]
  expect ada.ruling == Ruling { code: :dq, swimmer: "Ada", reason }
}

test "any swimmer's DQ counts for the team" {
  rays = parse("{relay_header(2)}team Rays\nswimmer Ada: 14 30 DQ\nswimmer Bo: 44 60").entries[0]
  expect rays.times == [1400, 3000, 4400, 6000]
  expect rays.ruling?.swimmer == "Ada"
}

test "a code is just text in a name, a heat or the title" {
  team = each("DQ", "The DQ Club")
  swimmers = "swimmer DQ: 14 30\nswimmer Bo DQ: 44 60"
  sheet = parse("{relay_header(2)}title DQ\nheat DQ\nrecord DQ: 59\nteam {team}\n{swimmers}")
  expect sheet.entries[0].ruling is none
}

test "says what's wrong with a DQ" {
  expect refusal("{fifty_header}swimmer Ada: 14 DQ")
    == (3, "DQ needs 2 times. Write ? for a missed wall, or DNF if they stopped")
  expect refusal("{fifty_header}swimmer Ada: 14 30 46 DQ").1
    .starts_with("expected 2 times but found 3")
  for written in ["14 DQ 30", "DQ 14 30", "14 30 DQ ?", "14 30 DQ +0.3 1:02.50"] {
    expect refusal("{fifty_header}swimmer Ada: {written}")
      == (3, "write any times before DQ, and only a reason in words after it")
  }

  expect refusal("{fifty_header}swimmer Ada: 14 30 dq: late") == (3, "write DQ in place of 'dq:'")
  expect refusal("{fifty_header}swimmer Ada: 14 30\nrecord Ida: 29 DQ")
    == (4, "a record can't have DQ. Write just its times")
  expect refusal("{relay_header(2)}team Rays\nswimmer Ada: 14 30 DQ\nswimmer Bo: 44 60 DQ")
    == (6, "Rays already has a DQ. Write just one word for a team")
  for team in ["Rays DQ", "Rays (dq)", "Rays: DQ late"] {
    expect refusal("{relay_header(2)}team {team}\nswimmer Ada: 14 30\nswimmer Bo: 44 60")
      == (4, "write DQ on the swimmer's own line, and not after the team's name")
  }
}

test "a DNF has just the walls that it reached, and a DNS has none" {
  entries =
    parse("{fifty_header}swimmer Ada: 14 DNF\nswimmer Bo: dnf cramp\nswimmer Cy: Dns ill").entries
  expect entries.map(one => one.times.size) == [1, 0, 0]
  expect entries.map(one => one.ruling?.code) == [:dnf, :dnf, :dns]
}

test "a team ends with the swimmer who stopped, whose takeover needs a wall after it" {
  sheet = parse(
    relay_header(2) + """
      team Eels
      swimmer Ada: DNS
      team Cods
      swimmer Bo: 14 DNF
      team Rays
      swimmer Cy: 15 31
      swimmer Di: -0.50 DNF
      team Seals
      swimmer Ed: 15 31
      swimmer Flo: -0.50 ? DNF
      """
  )

  expect sheet.entries.map(team => (team.legs.size, team.times.size))
    == [(1, 0), (1, 1), (2, 2), (2, 3)]
  expect sheet.entries[2..].map(team => team.legs[1].takeover) == [none, :before_touch(50)]
}

test "says what's wrong with a DNF or a DNS" {
  expect refusal("{fifty_header}swimmer Ada: {each("14", "?")} DNS")
    == (3, "DNS can't follow a time or ?. Write DNS alone, or DNF if they started")

  rays = "{relay_header(2)}team Rays\nswimmer Ada:"
  expect refusal("{rays} 14 30 DNF")
    == (
      5,
      "DNF needs fewer than 2 times. Write it for whoever stopped, after the walls they reached",
    )
  expect refusal("{rays} 14 30\nswimmer Bo: DNS")
    == (6, "only a team's first swimmer can be DNS. Write DNF")
  expect refusal("{rays} 14 DNF\nswimmer Bo: 44 60")
    == (6, "Rays already has a DNF. List no more swimmers after it")
  expect refusal("{rays} DNS\nswimmer Bo: DNS")
    == (6, "Rays already has a DNS. List no more swimmers after it")
  expect refusal("{rays} 14 30\nswimmer Bo: DNF\nswimmer Cy: 44 60").0 == 7
  expect refusal("{rays} 14 30\nswimmer Bo: 44 60\nswimmer Cy: DNF")
    == (4, "Rays needs 2 swimmers but has 3")
  expect refusal("{rays} 14 30 DQ not DNF") == (4, "Rays needs 2 swimmers but has 1")
  expect refusal("{rays} +0.3 DNF").1.starts_with("only a relay's later swimmers")
}

test "a team that stops short is told what's wrong with that line, and not to add swimmers" {
  rays = "{relay_header(2)}team Rays\nswimmer"
  expect refusal("{rays} Ada: 14 (DNF)") == (5, "write DNF in place of '(DNF)'")
  expect refusal("{rays} : 14 DNF").1.starts_with("expected a name")
  expect refusal("{rays} Ada: 1o DNF").1.starts_with("'1o' isn't a time")

  // With no colon, the word is part of a name.
  expect refusal("{rays} Ada 14 DNF") == (4, "Rays needs 2 swimmers but has 1")
}
