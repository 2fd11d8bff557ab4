// What a DQ, DNF or DNS does to the result. Reading those words is tested in sheet.tests.
import server/scenarios { CommandResult, run_command }
import ./main { with_sheet }
import ./printout { legend, not_timed }
import ./race { Race }
import ./report
import ./samples { Meet }
import ./sheet

test "the fastest swimmer is disqualified, so the place and the record go to the next"
    with scenarios {
  text = """
    pool 25m
    lengths 4
    stroke breaststroke
    record Rec: 1:18.00
    heat 1
    swimmer Maya: 17.10 36.60 56.40 1:16.20 DQ one-handed touch
    swimmer Zoe: 17.50 37.30 57.40 1:17.50
    heat 2
    swimmer Priya: 17.80 37.70 57.60 1:17.50
    swimmer Hana: 18.00 38.40 59.10 1:19.85
    """
  stdout = """
    Race replay
    100 m breaststroke, 25 m pool
    Club record 1:18.00, Rec

    Place  Name   Heat     Time    Gap
        1  Zoe    1     1:17.50         new club record
        1  Priya  2     1:17.50         new club record
        3  Hana   2     1:19.85  +2.35
        -  Maya   1     1:16.20         DQ: one-handed touch

     Wall     Maya      Zoe    Priya     Hana
     25 m    17.10    17.50    17.80    18.00
     50 m    36.60    37.30    37.70    38.40
     75 m    56.40    57.40    57.60    59.10
    100 m  1:16.20  1:17.50  1:17.50  1:19.85

    {legend}
    """
  with_sheet(text, () => {
    expect run_command("sheet --results") == CommandResult { stdout }
  })
}

test "DQ, DNF and DNS are listed in that order, after the untimed" with scenarios {
  text = """
    pool 25m
    lengths 4
    stroke freestyle
    heat 1
    swimmer Zoe: dns ill
    swimmer Tom: 13.71 30.02 DNF
    swimmer Maya: 14.62 31.05 48.10 1:05.02 DQ 15 m underwater
    swimmer Leo: ? ? ? ?
    heat 2
    swimmer Ben: Dnf lost goggles
    swimmer Noor: ? ? ? ? DQ
    swimmer Priya: 15.00 32.00 49.00 ?
    swimmer Hana: 15.40 32.70 50.20 1:07.60
    swimmer Sam: ? DNF
    """
  stdout = """
    Race replay
    100 m freestyle, 25 m pool

    Place  Name   Heat      Time  Gap
        1  Hana   2      1:07.60
        -  Leo    1            ?       not timed
        -  Priya  2     ~1:06.00       finish not timed
        -  Maya   1      1:05.02       DQ: 15 m underwater
        -  Noor   2            ?       DQ
        -  Tom    1            -       DNF
        -  Ben    2            -       DNF: lost goggles
        -  Sam    2            -       DNF
        -  Zoe    1            -       DNS: ill

     Wall  Zoe    Tom     Maya  Leo  Ben  Noor     Priya     Hana  Sam
     25 m    -  13.71    14.62    ?    -     ?     15.00    15.40    ?
     50 m    -  30.02    31.05    ?    -     ?     32.00    32.70    -
     75 m    -      -    48.10    ?    -     ?     49.00    50.20    -
    100 m    -      -  1:05.02    ?    -     ?  ~1:06.00  1:07.60    -

    {legend}
    """
  stderr = not_timed(8, "Leo")
  with_sheet(text, () => {
    expect run_command("sheet --results") == CommandResult { stdout, stderr }
  })
}

test "a swimmer's word counts for the team, and an early takeover alone doesn't" with scenarios {
  text = """
    pool 25m
    lengths 4
    stroke freestyle
    legs 2
    record Rec: 1:00.50
    heat 1
    team Eels
    swimmer Ida: DNS
    team Rays
    swimmer Elena: 14.10 30.00
    swimmer Noor: -0.08 44.00 59.90 DQ early takeover
    team Sharks
    swimmer Maya: 14.62 31.05
    swimmer Tom: -0.05 45.40 1:01.75
    heat 2
    team Marlins
    swimmer Zoe: 15.00 32.00
    swimmer Sam: +0.30 47.00 DNF
    team Seals
    swimmer Grace: 15.20 32.40
    swimmer Ben: +0.41 DNF cramp
    """
  stdout = """
    Race replay
    2 × 50 m freestyle relay, 25 m pool
    Club record 1:00.50, Rec

    Place  Name     Heat     Time  Gap
        1  Sharks   1     1:01.75
        -  Rays     1       59.90       DQ (Noor): early takeover
        -  Marlins  2           -       DNF (Sam)
        -  Seals    2           -       DNF (Ben): cramp
        -  Eels     1           -       DNS

     Wall  Eels   Rays   Sharks  Marlins  Seals
     25 m     -  14.10    14.62    15.00  15.20
     50 m     -  30.00    31.05    32.00  32.40
     75 m     -  44.00    45.40    47.00      -
    100 m     -  59.90  1:01.75        -      -

    {legend}
    """
  stderr = "race-replay: line 11: check Noor: left 0.08 before the touch\n"
    + "race-replay: line 14: check Tom: left 0.05 before the touch\n"
  with_sheet(text, () => {
    expect run_command("sheet --results") == CommandResult { stdout, stderr }
  })
}

test "estimates and doubts cover just the walls that were reached" with scenarios {
  text = """
    pool 25m
    lengths 8
    stroke freestyle
    heat 1
    swimmer Tom: 15.00 32.00 ? 1:06.00 1:23.00 ? DNF
    swimmer Leo: 16.00 34.00 1:02.00 1:10.00 1:28.00 DNF
    swimmer Maya: 14.00 30.00 46.00 1:02.00 1:18.00 1:34.00 1:50.00 ? DQ
    """
  stdout = """
    Race replay
    200 m freestyle, 25 m pool

    Place  Name  Heat      Time  Gap
        -  Maya  1     ~2:06.00       DQ
        -  Tom   1            -       DNF
        -  Leo   1            -       DNF

     Wall       Tom       Leo      Maya
     25 m     15.00     16.00     14.00
     50 m     32.00     34.00     30.00
     75 m    ~49.00  1:02.00!     46.00
    100 m   1:06.00   1:10.00   1:02.00
    125 m   1:23.00   1:28.00   1:18.00
    150 m  ~1:40.00         -   1:34.00
    175 m         -         -   1:50.00
    200 m         -         -  ~2:06.00

    {legend}
    """
  stderr =
    "race-replay: line 6: check Leo: 1:02.00 at 75 m looks too late for the walls on either side\n"
  with_sheet(text, () => {
    expect run_command("sheet --results") == CommandResult { stdout, stderr }
  })
}

test "a misused word refuses the sheet, and so do words with no recorded time" with scenarios {
  (lines, message) = each(
    (
      "lengths 2\nswimmer Maya: 14.62 31.05 DQ\nswimmer Tom: 13.71 30.02 DNF",
      "4: DNF needs fewer than 2 times. Write it for whoever stopped, after the walls they reached",
    ),
    (
      "lengths 4\nswimmer Maya: 14.62 31.05 DNF\nswimmer Tom: 13.71 30.02 DNF ? 1:03.00",
      "4: write any times before DNF, and only a reason in words after it",
    ),
    (
      "lengths 4\nlegs 2\nteam Rays\nswimmer Elena: 14.10 30 DQ false start\nswimmer Noor: 44 DNF",
      "6: Rays already has a DQ. Write just one word for a team",
    ),
    (
      "lengths 2\nswimmer Maya: ? ? DQ\nswimmer Zoe: DNS",
      "3: Maya has no recorded time to estimate from",
    ),
  )
  with_sheet("pool 25m\n{lines}", () => {
    expect run_command("sheet --results")
      == CommandResult { exit_code: 1, stderr: "race-replay: line {message}\n" }
  })
}

test "a DQ, DNF or DNS is listed last with no place, and changes nobody else's row" (meet: Meet) {
  rows = printout.rows(report.render(meet.race()))
  others = meet.teams.filter(team => team.code is none)
  finish = meet.event().lengths - 1
  var below = List<Text>()
  for word in ["DQ", "DNF", "DNS"] {
    for index, team in meet.teams {
      if team.code?.word != word { continue }
      swimmer = if meet.legs > 1 and word != "DNS" { " (Lane{index})" } else { "" }
      time = if word == "DQ" { splits_without_dq(meet, index)[finish] } else { "-" }
      below.push("- Lane{index} {time} {word}{swimmer}")
    }
  }

  expect rows[others.size..] == below

  // The others can only race by themselves if one of them was timed.
  if others.all(team => team.is_untimed) { return }
  everyone = sheet.parse(meet.text())
  entries = everyone.entries.filter(entry => entry.ruling is none)
  expect rows[..others.size]
    == printout.rows(report.render(Race(sheet.Sheet { ..everyone, entries })))
}

fn splits_without_dq(meet: Meet, index: Int) -> List<Text> {
  printout.columns(report.render(Race(sheet.parse(meet.text().replace(" dq", "")))))[index]
}

test "a DQ changes no split or mark, its own included" (meet: Meet) {
  for index, splits in printout.columns(report.render(meet.race())) {
    expect splits == splits_without_dq(meet, index)
  }
}
