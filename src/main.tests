// These tests run the real main on a simulated machine.
import server/scenarios { CommandResult, read_file, run_command }
import ./printout { legend }
import ./samples { Meet, relay_sheet }
import ./standings
import ./stopwatch

const heats = """
  title Sprint night
  pool 25m
  lengths 4
  heat 1
  swimmer Ada: 14.00 30.00 ? 1:04.00
  swimmer Bo: 13.00 28.00 43.00 ?
  heat 2
  swimmer Cy: 14.00 36.00 46.00 1:02.00
  swimmer Di: 14.50 30.50 46.50 62
  """

const warning =
  "race-replay: line 8: check Cy: 36.00 at 50 m looks too late for the walls on either side\n"

// Other modules' tests run the command with this too.
pub fn with_sheet(text: Str, scene: fn()) {
  scenarios.run(main, autostart: false, files: [("sheet", text), ("saved", "earlier")], scene)
}

test "prints the result, in which the fastest time is an estimate and has no place" with scenarios {
  stdout = """
    Sprint night
    100 m freestyle, 25 m pool

    Place  Name  Heat     Time    Gap
        1  Cy    2     1:02.00
        1  Di    2     1:02.00
        3  Ada   1     1:04.00  +2.00
        -  Bo    1      ~58.00         finish not timed

     Wall      Ada      Bo       Cy       Di
     25 m    14.00   13.00    14.00    14.50
     50 m    30.00   28.00   36.00!    30.50
     75 m   ~47.00   43.00    46.00    46.50
    100 m  1:04.00  ~58.00  1:02.00  1:02.00

    {legend}
    """
  with_sheet(heats, () => {
    expect run_command("sheet --results") == CommandResult { stdout, stderr: warning }
  })
}

test "names the record and who broke it" with scenarios {
  with_sheet("{heats}\nrecord Ida, 2019: 1:03", () => {
    output = run_command("sheet --results").stdout
    expect output.lines()[2] == "Club record 1:03.00, Ida, 2019"
    expect printout.rows(output)[0] == "1 Cy 2 1:02.00 new club record"
    expect printout.rows(output)[3] == "- Bo 1 ~58.00 finish not timed"
  })
}

test "a record is broken by the winner alone, and others are inside it or equal it" with scenarios {
  text = """
    title Sprint night
    pool 25yd
    lengths 2
    stroke butterfly
    record Otters, 2019: 14.00 30.00
    heat 1
    swimmer Maya: 14.00 30.00
    swimmer Zoe: 13.80 29.60
    heat Final
    swimmer Tom: 13.60 29.10
    swimmer Ida: 14.05 30.01
    """
  stdout = """
    Sprint night
    50 yd butterfly, 25 yd pool
    Club record 30.00, Otters, 2019

    Place  Name  Heat    Time    Gap
        1  Tom   Final  29.10         new club record
        2  Zoe   1      29.60  +0.50  inside the old record
        3  Maya  1      30.00  +0.90  equals the record
        4  Ida   Final  30.01  +0.91

     Wall   Maya    Zoe    Tom    Ida
    25 yd  14.00  13.80  13.60  14.05
    50 yd  30.00  29.60  29.10  30.01

    {legend}
    """
  with_sheet(text, () => {
    expect run_command("sheet --results") == CommandResult { stdout }
  })
}

test "the heading gives the pool's size as it was entered" with scenarios {
  with_sheet("pool 12.5m\nlengths 2\nswimmer Ada: 7 15", () => {
    expect run_command("sheet --results").stdout.lines()[1] == "25 m freestyle, 12.5 m pool"
  })
}

test "a sheet from a spreadsheet has its walls named to the nearest meter" with scenarios {
  text = "\u{FEFF}Pool\t33.33 M\r\nLENGTHS\t3\r\nstroke\tBackstroke\r\n"
    + "heat\t1\r\nswimmer\tMaya:\t?\t52\t78.5\r\n"
  stdout = """
    Race replay
    100 m backstroke, 33.33 m pool

    Place  Name  Heat     Time  Gap
        1  Maya  1     1:18.50

     Wall     Maya
     33 m   ~25.43
     67 m    52.00
    100 m  1:18.50

    {legend}
    """
  with_sheet(text, () => {
    expect run_command("sheet --results") == CommandResult { stdout }
  })
}

test "any pool's size can be read back from the heading" (meet: Meet) {
  named = meet.race().subtitle().split_text(", ").list()[1].trim_suffix(" pool")
  expect sheet.parse("pool {named}\nlengths 1\nswimmer Ada: 15").event.pool == meet.pool
}

test "a doubtful record is pointed out too" with scenarios {
  with_sheet("{heats}\nrecord Ida: 10.3", () => {
    expect run_command("sheet").stderr
      == warning
        + "race-replay: line 10: check Ida: 10.30 at 100 m means 100 m in 10.30, "
        + "which is faster than anyone swims\n"
    expect run_command("sheet").stdout.contains("Club record 10.30!, Ida")
  })
}

test "a name can't send codes to the terminal" with scenarios {
  name = "Ada\u{1B}[8m"
  times = each("14 50", "? ?", "? ?\nswimmer Bo: 14 30")  // Doubted, refused and not timed.
  with_sheet("title {name}\npool 25m\nlengths 2\nheat {name}\nswimmer {name}: {times}", () => {
    printed = run_command("sheet --results")
    expect printed.stderr.contains("Ada")
    expect not (printed.stdout + printed.stderr).contains("\u{1B}")
  })
}

test "draws the race at the chosen speed" with scenarios {
  with_sheet(heats, () => {
    expect run_command("sheet").stdout.contains("dur='73.5s'")
    expect run_command("sheet --speed 4").stdout.contains("dur='25.5s'")
    for speed in ["0", "101", "nan"] { expect run_command("sheet --speed {speed}").exit_code == 2 }
  })
}

test "lap times are refused with advice, and the earlier output is kept" with scenarios {
  stderr = "race-replay: line 3: 15.50 at 75 m can't follow 16.00. Times run from the start. "
    + "Correct the wrong one, or write ? for it\n"
  with_sheet("pool 25m\nlengths 3\nswimmer Ada: 14 16 15.5", () => {
    expect run_command("sheet -o saved") == CommandResult { exit_code: 1, stderr }
    expect read_file("saved") == "earlier"
  })
}

test "saves to a file, but never over the sheet" with scenarios {
  with_sheet(heats, () => {
    expect run_command("sheet -o saved") == CommandResult { stderr: warning }
    expect read_file("saved") == run_command("sheet").stdout
    expect run_command("sheet -o {each("sheet", "./sheet")}") == CommandResult {
      exit_code: 2,
      stderr: "race-replay: --out would overwrite the time sheet\n",
    }

    expect read_file("sheet") == heats
  })
}

test "reports files that can't be read or written" with scenarios {
  with_sheet(heats, () => {
    expect run_command("x")
      == CommandResult { exit_code: 2, stderr: "race-replay: \"x\": no such file or folder\n" }
    expect run_command("sheet -o nowhere/race").exit_code == 3
  })
}

test "any sound sheet is accepted, and its recorded times are printed unchanged" (meet: Meet) {
  columns = printout.columns(report.render(meet.race()))
  for lane, team in meet.teams {
    cells = columns[lane]
    times = team.times(meet.event())
    is_timed = team.is_timed(meet.event())
    expect cells[times.size..].all(cell => cell == "-")
    for wall, time in times {
      expect (cells[wall] == "?") == not is_timed
      expect cells[wall].starts_with("~") == (time is none and is_timed)
      expect stopwatch.parse(cells[wall].trim_suffix("!")) == time
    }
  }
}

test "a damaged sheet is replayed or refused" (position: u16, new_byte: u8?) {
  var bytes = copy heats.bytes
  index = Int(position) % bytes.size
  if new_byte is some(byte) { bytes[index] = byte } else { bytes.truncate(index) }
  race = Race(sheet.parse(bytes.utf8_lossy())) catch _ { return }
  expect report.render(race).contains("Place")
}

test "the final board is in the order of the printed result" (meet: Meet) {
  race = each(meet, meet.without_codes()).race()
  expect standings.at(race, race.last_touch()).map(row => race.entries[row.lane].name)
    == printout.words(report.render(race)).map(row => row[1])
}

test "a comment ends at a lone carriage return" with scenarios {
  swimmers = "swimmer Maya: 14.62 31.05\n# lane 2\rswimmer Zoe: 13.71 30.02\n"
  stdout = """
    Race replay
    50 m freestyle, 25 m pool

    Place  Name  Heat   Time    Gap
        1  Zoe   1     30.02
        2  Maya  1     31.05  +1.03

    Wall   Maya    Zoe
    25 m  14.62  13.71
    50 m  31.05  30.02

    {legend}
    """
  with_sheet("pool 25m\nlengths 2\nheat 1\n{swimmers}", () => {
    expect run_command("sheet --results") == CommandResult { stdout }
  })
}

test "a comment or a heat's name ends at a pasted line break" with scenarios {
  text = "pool 25m\nlengths 2\nheat 1\nswimmer Tom: 15.00 31.00\n"
    + "# lane 4\u{2028}swimmer Maya: 14.00 30.00\n"
    + "# lane 5\u{2029}swimmer Ida: 15.50 32.00\n"
    + "heat 2\u{B}swimmer Zoe: 16.00 33.00\n"
    + "# lane 4\u{C}swimmer Sam: 16.50 34.00\n"
    + "# lane 5\u{85}swimmer Ben: 17.00 35.00\n"
  stdout = """
    Race replay
    50 m freestyle, 25 m pool

    Place  Name  Heat   Time    Gap
        1  Maya  1     30.00
        2  Tom   1     31.00  +1.00
        3  Ida   1     32.00  +2.00
        4  Zoe   2     33.00  +3.00
        5  Sam   2     34.00  +4.00
        6  Ben   2     35.00  +5.00

    Wall    Tom   Maya    Ida    Zoe    Sam    Ben
    25 m  15.00  14.00  15.50  16.00  16.50  17.00
    50 m  31.00  30.00  32.00  33.00  34.00  35.00

    {legend}
    """
  with_sheet(text, () => {
    expect run_command("sheet --results") == CommandResult { stdout }
  })
}

test "each kind of line ending counts once in a message" with scenarios {
  stderr = "race-replay: line 5: 'oops' isn't a time under 24 hours, such as 31.20 or 1:02.50\n"
  text = "pool 25m\r\nlengths 2\r\rswimmer Maya: 14.62 31.05\nswimmer Zoe: 13.71 oops\r"
  with_sheet(text, () => {
    expect run_command("sheet --results") == CommandResult { exit_code: 1, stderr }
  })
}

test "--legs needs a relay, and the earlier output is kept" with scenarios {
  stderr = "race-replay: --legs needs a relay, and this sheet isn't one\n"
  maya = "pool 25m\nlengths 4\nswimmer Maya: 14.62 31.05 48.10 1:05.02\n"
  with_sheet(each("{maya}", "{maya}legs 1", "{heats}"), () => {
    expect run_command("sheet --legs") == CommandResult { exit_code: 2, stderr }
    expect run_command("sheet --legs -o saved") == CommandResult { exit_code: 2, stderr }
    expect read_file("saved") == "earlier"
  })
}

test "--legs can't be given with --results" with scenarios {
  stderr = "race-replay: --legs and --results can't be used together (see --help)\n"
  command = each("sheet --legs --results", "missing --results --legs")
  text = relay_sheet(4, ["14.50 31.00, 45.50 1:02.00, 1:16.50 1:33.00, 1:47.50 2:04.00"])
  with_sheet(text, () => {
    expect run_command(command) == CommandResult { exit_code: 2, stderr }
  })
}

test "--legs reports a bad sheet or output as --results does" with scenarios {
  (tom, out, exit_code) = each(
    ("45.50 oops", "saved", 1),
    ("45.50 44.00", "saved", 1),
    ("45.50 1:02.00", "sheet", 2),
    ("45.50 1:02.00", "nowhere/legs", 3),
  )
  text = relay_sheet(4, ["14.50 31.00, {tom}, 1:16.50 1:33.00, 1:47.50 2:04.00"])
  with_sheet(text, () => {
    printed = run_command("sheet --legs -o {out}")
    expect printed.exit_code == exit_code
    expect printed == run_command("sheet --results -o {out}")
    expect read_file("saved") == "earlier"
  })
}
