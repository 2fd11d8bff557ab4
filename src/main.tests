// The command's options, files, warnings and exit codes. Each test runs the real main on a
// simulated machine.
import server/scenarios { CommandResult, read_file, run_command }
import ./printout { legend }
import ./samples { relay_sheet }

pub const heats = """
  title Sprint night
  pool 25m
  lengths 4
  heat 1
  swimmer Ada: 14.00 30.00 ? 1:04.00
  swimmer Bo: 13.00 28.00 43.00 ?
  heat 2
  swimmer Cy: 14.00 36.00 46.00 1:02.00
  swimmer Di: 14.50 30.50 46.50 62
  """

const warning =
  "race-replay: line 8: check Cy: 36.00 at 50 m looks too late for the walls on either side\n"

// Other modules' tests run the command with this too.
pub fn with_sheet(text: Str, scene: fn()) {
  scenarios.run(main, autostart: false, files: [("sheet", text), ("saved", "earlier")], scene)
}

test "prints the result, in which the fastest time is an estimate and has no place" with scenarios {
  stdout = """
    Sprint night
    100 m freestyle, 25 m pool

    Place  Name  Heat     Time    Gap
        1  Cy    2     1:02.00
        1  Di    2     1:02.00
        3  Ada   1     1:04.00  +2.00
        -  Bo    1      ~58.00         finish not timed

     Wall      Ada      Bo       Cy       Di
     25 m    14.00   13.00    14.00    14.50
     50 m    30.00   28.00   36.00!    30.50
     75 m   ~47.00   43.00    46.00    46.50
    100 m  1:04.00  ~58.00  1:02.00  1:02.00

    {legend}
    """
  with_sheet(heats, () => {
    expect run_command("sheet --results") == CommandResult { stdout, stderr: warning }
  })
}

test "a doubtful record is pointed out too" with scenarios {
  with_sheet("{heats}\nrecord Ida: 10.3", () => {
    expect run_command("sheet").stderr
      == warning
        + "race-replay: line 10: check Ida: 10.30 at 100 m means 100 m in 10.30, "
        + "which is faster than anyone swims\n"
    expect run_command("sheet").stdout.contains("Club record 10.30!, Ida")
  })
}

test "a name can't send codes to the terminal" with scenarios {
  name = "Ada\u{1B}[8m"
  times = each("14 50", "? ?", "? ?\nswimmer Bo: 14 30")  // Doubted, refused and not timed.
  with_sheet("title {name}\npool 25m\nlengths 2\nheat {name}\nswimmer {name}: {times}", () => {
    printed = run_command("sheet --results")
    expect printed.stderr.contains("Ada")
    expect not (printed.stdout + printed.stderr).contains("\u{1B}")
  })
}

test "draws the race at the chosen speed" with scenarios {
  with_sheet(heats, () => {
    expect run_command("sheet").stdout.contains("dur='73.5s'")
    expect run_command("sheet --speed 4").stdout.contains("dur='25.5s'")
    for speed in ["0", "101", "nan"] { expect run_command("sheet --speed {speed}").exit_code == 2 }
  })
}

test "lap times are refused with advice, and the earlier output is kept" with scenarios {
  stderr = "race-replay: line 3: 15.50 at 75 m can't follow 16.00. Times run from the start. "
    + "Correct the wrong one, or write ? for it\n"
  with_sheet("pool 25m\nlengths 3\nswimmer Ada: 14 16 15.5", () => {
    expect run_command("sheet -o saved") == CommandResult { exit_code: 1, stderr }
    expect read_file("saved") == "earlier"
  })
}

test "saves to a file, but never over the sheet" with scenarios {
  with_sheet(heats, () => {
    expect run_command("sheet -o saved") == CommandResult { stderr: warning }
    expect read_file("saved") == run_command("sheet").stdout
    expect run_command("sheet -o {each("sheet", "./sheet")}") == CommandResult {
      exit_code: 2,
      stderr: "race-replay: --out would overwrite the time sheet\n",
    }

    expect read_file("sheet") == heats
  })
}

test "reports files that can't be read or written" with scenarios {
  with_sheet(heats, () => {
    expect run_command("x")
      == CommandResult { exit_code: 2, stderr: "race-replay: \"x\": no such file or folder\n" }
    expect run_command("sheet -o nowhere/race").exit_code == 3
  })
}

test "--legs needs a relay, and the earlier output is kept" with scenarios {
  stderr = "race-replay: --legs needs a relay, and this sheet isn't one\n"
  maya = "pool 25m\nlengths 4\nswimmer Maya: 14.62 31.05 48.10 1:05.02\n"
  with_sheet(each("{maya}", "{maya}legs 1", "{heats}"), () => {
    expect run_command("sheet --legs") == CommandResult { exit_code: 2, stderr }
    expect run_command("sheet --legs -o saved") == CommandResult { exit_code: 2, stderr }
    expect read_file("saved") == "earlier"
  })
}

test "--legs can't be given with --results" with scenarios {
  stderr = "race-replay: --legs and --results can't be used together (see --help)\n"
  command = each("sheet --legs --results", "missing --results --legs")
  text = relay_sheet(4, ["14.50 31.00, 45.50 1:02.00, 1:16.50 1:33.00, 1:47.50 2:04.00"])
  with_sheet(text, () => {
    expect run_command(command) == CommandResult { exit_code: 2, stderr }
  })
}

test "--legs reports a bad sheet or output as --results does" with scenarios {
  (tom, out, exit_code) = each(
    ("45.50 oops", "saved", 1),
    ("45.50 44.00", "saved", 1),
    ("45.50 1:02.00", "sheet", 2),
    ("45.50 1:02.00", "nowhere/legs", 3),
  )
  text = relay_sheet(4, ["14.50 31.00, {tom}, 1:16.50 1:33.00, 1:47.50 2:04.00"])
  with_sheet(text, () => {
    printed = run_command("sheet --legs -o {out}")
    expect printed.exit_code == exit_code
    expect printed == run_command("sheet --results -o {out}")
    expect read_file("saved") == "earlier"
  })
}
