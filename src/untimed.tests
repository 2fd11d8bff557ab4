// Entries with no recorded time.
import server/scenarios { CommandResult, run_command }
import ./main { with_sheet }
import ./printout { legend, not_timed }
import ./race { Race }
import ./report
import ./samples { Meet }
import ./sheet
import ./standings { Standing }

test "a swimmer with no recorded time is listed below the others" with scenarios {
  swimmers = "swimmer Maya: 31.20\nswimmer Zoe: ?\nswimmer Priya: 30.80"
  stdout = """
    Race replay
    50 m freestyle, 50 m pool

    Place  Name   Heat   Time    Gap
        1  Priya  1     30.80
        2  Maya   1     31.20  +0.40
        -  Zoe    1         ?         not timed

    Wall   Maya  Zoe  Priya
    50 m  31.20    ?  30.80

    {legend}
    """
  with_sheet("pool 50m\nlengths 1\nheat 1\n{swimmers}", () => {
    expect run_command("sheet --results") == CommandResult { stdout, stderr: not_timed(5, "Zoe") }
  })
}

test "untimed swimmers and missed finishes are listed together, in the sheet's order"
    with scenarios {
  text = """
    pool 25m
    lengths 4
    record Rec: 1:04.00
    heat 1
    swimmer Zoe: ? ? ? ?
    swimmer Grace: 13.80 29.91 46.30 ?
    swimmer Maya: 14.62 31.05 48.10 1:05.02
    heat 2
    swimmer Elena: ? ? ? ?
    swimmer Priya: 14.40 30.85 47.42 1:03.48
    swimmer Hana: 13.95 30.20 46.80 1:03.48
    """
  stdout = """
    Race replay
    100 m freestyle, 25 m pool
    Club record 1:04.00, Rec

    Place  Name   Heat      Time    Gap
        1  Priya  2      1:03.48         new club record
        1  Hana   2      1:03.48         new club record
        3  Maya   1      1:05.02  +1.54
        -  Zoe    1            ?         not timed
        -  Grace  1     ~1:02.41         finish not timed
        -  Elena  2            ?         not timed

     Wall  Zoe     Grace     Maya  Elena    Priya     Hana
     25 m    ?     13.80    14.62      ?    14.40    13.95
     50 m    ?     29.91    31.05      ?    30.85    30.20
     75 m    ?     46.30    48.10      ?    47.42    46.80
    100 m    ?  ~1:02.41  1:05.02      ?  1:03.48  1:03.48

    {legend}
    """
  stderr = not_timed(5, "Zoe") + not_timed(9, "Elena")
  with_sheet(text, () => {
    expect run_command("sheet --results") == CommandResult { stdout, stderr }
  })
}

test "an untimed team gets one warning, and its takeovers are ignored" with scenarios {
  takeover = each("+0.40", "+20.00", "-0.50")
  rays = "team Rays\nswimmer Elena: ? ?\nswimmer Sam: {takeover} ? ?"
  rivals = "team Sharks\nswimmer Maya: 14.62 31.05\nswimmer Tom: +0.34 45.10 1:01.25"
  stdout = """
    Race replay
    2 × 50 m freestyle relay, 25 m pool

    Place  Name    Heat     Time  Gap
        1  Sharks  1     1:01.25
        -  Rays    1           ?       not timed

     Wall  Rays   Sharks
     25 m     ?    14.62
     50 m     ?    31.05
     75 m     ?    45.10
    100 m     ?  1:01.25

    {legend}
    """
  with_sheet("pool 25m\nlengths 4\nlegs 2\nheat 1\n{rays}\n{rivals}", () => {
    expect run_command("sheet --results") == CommandResult { stdout, stderr: not_timed(5, "Rays") }
    expect not run_command("sheet").stdout.contains(">{takeover}")
  })
}

test "a sheet where nobody was timed is refused, even if it has a record" with scenarios {
  stderr = "race-replay: line 4: Maya has no recorded time to estimate from\n"
  with_sheet("pool 50m\nlengths 1\nrecord Rec: 29.00\nswimmer Maya: ?\nswimmer Zoe: ?", () => {
    expect run_command("sheet --results") == CommandResult { exit_code: 1, stderr }
  })
}

test "a missing ? or a finish past 24 hours refuses the whole sheet" with scenarios {
  (times, message) = each(
    ("?", "expected 2 times but found 1. Write ? for a missed wall"),
    ("23:00:00 ?", "Zoe wouldn't finish within 24 hours"),
  )
  with_sheet("pool 25m\nlengths 2\nswimmer Maya: 14.62 31.05\nswimmer Zoe: {times}", () => {
    expect run_command("sheet --results")
      == CommandResult { exit_code: 1, stderr: "race-replay: line 4: {message}\n" }
  })
}

test "untimed entries get nothing, and change nothing for anyone else" (gala: Meet, midway: u16) {
  meet = each(gala, gala.without_codes())
  everyone = sheet.parse(meet.text())
  timed = List
    .filled_by(meet.teams.size, index => index)
    .filter(index => meet.teams[index].is_timed(meet.event()))
  race = Race(everyone)
  without = Race(sheet.Sheet { ..everyone, entries: timed.map(index => everyone.entries[index]) })

  (output, output_without) = (report.render(race), report.render(without))
  (rows, columns) = (printout.rows(output), printout.columns(output))
  timed_rows = rows.filter(row => timed.any(index => row.contains(" Lane{index} ")))
  expect timed_rows == printout.rows(output_without)
  expect timed.map(index => columns[index]) == printout.columns(output_without)
  for index, team in meet.teams {
    expect rows.has("- Lane{index} ? not timed") == (team.is_untimed and team.code is none)
  }

  moments = standings.moments(race)
  expect moments == standings.moments(without)
  for time in [0, moments[Int(midway) % moments.size], race.last_touch() / 2, race.last_touch()] {
    var others = List<Standing>()
    for row in standings.at(race, time) {
      match timed.find(row.index) {
        some(index) => others.push(Standing { ..row, index })
        none => expect row.status is :unplaced
      }
    }

    expect others == standings.at(without, time)
  }
}
