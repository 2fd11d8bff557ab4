// How a mistyped time is pointed out: in the warnings, in both kinds of table and in the replay.
import server/scenarios { CommandResult, run_command }
import ./main { with_sheet }
import ./printout { legend }
import ./race { Race }
import ./report
import ./samples { relay_sheet }
import ./sheet

// Expects just these times to be listed, marked in the splits and marked in the replay.
fn expect_doubted(text: Str, times: [Str]) {
  with_sheet(text, () => {
    printed = run_command("sheet --results")
    splits = printout.columns(printed.stdout).flat_map(column => column)
    expect splits.filter_map(split => split.strip_suffix("!")) == times

    warnings = printed.stderr.lines()
    expect warnings.size == times.size
    for at, time in times { expect warnings[at].contains(": {time} at ") }

    // Each time is drawn twice, beside the pool and in the standings.
    svg = run_command("sheet").stdout
    expect svg.count("!</text>") == 2 * times.size
    for time in times { expect svg.count(">{time}!</text>") == 2 }
  })
}

test "a mistyped relay change is pointed out, and its neighbors aren't" with scenarios {
  text = relay_sheet(4, ["14.50 31.00, 45.50 1:12.00, 1:16.50 1:33.00, 1:47.50 2:04.00"])
  expect_doubted(text, ["1:12.00"])
}

test "a mistyped change of stroke is pointed out, and its neighbors aren't" with scenarios {
  maya = "swimmer Maya: 16.00 34.50 54.00 1:13.50 1:35.50 1:48.00 2:15.50 2:33.00"
  expect_doubted("pool 25m\nlengths 8\nstroke medley\n{maya}", ["1:48.00"])
}

test "a mistyped change of stroke is pointed out alone beside a missed one" with scenarios {
  (times, wrong, estimate) = each(
    ("16.00 34.50 54.00 ? 1:35.50 2:08.00 2:15.50 2:33.00", "2:08.00", "~1:13.32"),
    ("16.00 24.50 54.00 ? 1:35.50 1:58.00 2:15.50 2:33.00", "24.50", "~1:13.23"),
  )
  text = "pool 25m\nlengths 8\nstroke medley\nswimmer Maya: {times}"
  expect_doubted(text, [wrong])
  expect printout.columns(report.render(Race(sheet.parse(text))))[0][3] == estimate
}

test "a mistyped change after a missed one wins no leg unmarked" with scenarios {
  text = """
    pool 25m
    lengths 8
    stroke freestyle
    legs 4
    heat 1
    team Sharks
    swimmer Maya: 14.00 ?
    swimmer Tom: 42.50 1:07.00
    swimmer Priya: 1:11.50 1:28.00
    swimmer Leo: 1:43.00 1:59.00
    heat 1
    team Rays
    swimmer Ida: 14.00 30.00
    swimmer Sam: 44.00 1:00.00
    swimmer Noor: 1:14.00 1:30.00
    swimmer Ben: 1:44.00 2:00.00
    """
  stdout = """
    Race replay
    4 × 50 m freestyle relay, 25 m pool

    Leg  Place  Swimmer  Team       Time    Gap
      1      1  Ida      Rays      30.00
      1      -  Maya     Sharks   ~29.22
      2      1  Sam      Rays      30.00
      2      -  Tom      Sharks  ~37.78!
      3      1  Priya    Sharks   21.00!
      3      2  Noor     Rays      30.00  +9.00
      4      1  Ben      Rays      30.00
      4      2  Leo      Sharks    31.00  +1.00

    {legend}
    """
  stderr =
    "race-replay: line 8: check Tom: 1:07.00 at 100 m looks too late for the walls on either side\n"
  with_sheet(text, () => {
    expect run_command("sheet --legs") == CommandResult { stdout, stderr }
  })
}

test "a change between a slow leg and a fast one is pointed out, and a slow leg alone isn't"
    with scenarios {
  text = """
    pool 50m
    lengths 4
    legs 4
    team Sharks
    swimmer Maya: 32.00
    swimmer Tom: 54.00
    swimmer Priya: 1:36.00
    swimmer Leo: 2:08.00
    team Rays
    swimmer Ida: 31.00
    swimmer Sam: 1:02.00
    swimmer Noor: 1:43.00
    swimmer Ben: 2:04.00
    team Eels
    swimmer Ana: 31.00
    swimmer Kit: 1:11.00
    swimmer Zoe: 1:42.00
    swimmer Jo: 2:13.00
    team Pike
    swimmer Bo: 32.00
    swimmer Lena: 1:09.00
    swimmer Hana: 1:37.00
    swimmer Elena: 2:09.00
    """
  expect_doubted(text, ["54.00", "1:43.00"])
}

test "with one time to a swimmer, a mistyped change wins no leg unmarked" with scenarios {
  text = """
    pool 50m
    lengths 4
    stroke freestyle
    legs 4
    heat 1
    team Sharks
    swimmer Maya: 31.00
    swimmer Tom: 1:12.00
    swimmer Priya: 1:33.00
    swimmer Leo: 2:04.00
    heat 1
    team Rays
    swimmer Ida: 30.00
    swimmer Sam: 1:00.00
    swimmer Noor: 1:30.00
    swimmer Ben: 2:00.00
    """
  stdout = """
    Race replay
    4 × 50 m freestyle relay, 50 m pool

    Leg  Place  Swimmer  Team      Time     Gap
      1      1  Ida      Rays     30.00
      1      2  Maya     Sharks   31.00   +1.00
      2      1  Sam      Rays     30.00
      2      2  Tom      Sharks  41.00!  +11.00
      3      1  Priya    Sharks  21.00!
      3      2  Noor     Rays     30.00   +9.00
      4      1  Ben      Rays     30.00
      4      2  Leo      Sharks   31.00   +1.00

    {legend}
    """
  stderr =
    "race-replay: line 8: check Tom: 1:12.00 at 100 m looks too late for the legs on either side\n"
  with_sheet(text, () => {
    expect run_command("sheet --legs") == CommandResult { stdout, stderr }
  })
}

test "a DNF's completed legs are marked beside a mistyped change" with scenarios {
  text = """
    pool 50m
    lengths 4
    stroke freestyle
    legs 4
    heat 1
    team Sharks
    swimmer Maya: 31.00
    swimmer Tom: 1:12.00
    swimmer Priya: 1:33.00
    swimmer Leo: DNF cramp
    heat 1
    team Rays
    swimmer Ida: 30.00
    swimmer Sam: 1:00.00
    swimmer Noor: 1:30.00
    swimmer Ben: 2:00.00
    """
  stdout = """
    Race replay
    4 × 50 m freestyle relay, 50 m pool

    Leg  Place  Swimmer  Team      Time  Gap
      1      1  Ida      Rays     30.00
      1      -  Maya     Sharks   31.00
      2      1  Sam      Rays     30.00
      2      -  Tom      Sharks  41.00!
      3      1  Noor     Rays     30.00
      3      -  Priya    Sharks  21.00!
      4      1  Ben      Rays     30.00
      4      -  Leo      Sharks       -

    {legend}
    """
  stderr =
    "race-replay: line 8: check Tom: 1:12.00 at 100 m looks too late for the legs on either side\n"
  with_sheet(text, () => {
    expect run_command("sheet --legs") == CommandResult { stdout, stderr }
  })
}

test "a mistyped time in the middle of an earlier leg is pointed out alone" with scenarios {
  text = relay_sheet(4, ["14.50 31.00, 51.50 1:02.00, 1:16.50 1:33.00, 1:47.50 2:04.00"])
  expect_doubted(text, ["51.50"])
}

test "--legs shows a doubt in the middle of a leg" with scenarios {
  text = """
    pool 25m
    lengths 8
    stroke freestyle
    legs 4
    heat 1
    team Sharks
    swimmer Maya: 14.50 31.00
    swimmer Tom: 51.50 1:02.00
    swimmer Priya: 1:16.50 1:33.00
    swimmer Leo: 1:47.50 2:04.00
    """
  stdout = """
    Race replay
    4 × 50 m freestyle relay, 25 m pool

    Leg  Place  Swimmer  Team      Time  Gap
      1      1  Maya     Sharks   31.00
      2      1  Tom      Sharks  31.00!
      3      1  Priya    Sharks   31.00
      4      1  Leo      Sharks   31.00

    {legend}
    """
  stderr =
    "race-replay: line 8: check Tom: 51.50 at 75 m looks too late for the walls on either side\n"
  with_sheet(text, () => {
    expect run_command("sheet --legs") == CommandResult { stdout, stderr }
  })
}

test "a mistyped finish is pointed out along with the only time before it" with scenarios {
  text = relay_sheet(4, ["14.50 31.00, 45.50 1:02.00, 1:16.50 1:33.00, 1:47.50 1:54.00"])
  expect_doubted(text, ["1:47.50", "1:54.00"])
}

test "a mistyped finish is pointed out when each swimmer does one length" with scenarios {
  team = "team Sharks\nswimmer A: 14.50\nswimmer B: 29.00\nswimmer C: 48.00\nswimmer D: 54.50"
  expect_doubted("pool 25m\nlengths 4\nlegs 4\n{team}", ["48.00", "54.50"])
}

test "a swimmer's only two times are both pointed out if they disagree" with scenarios {
  text = each(
    "pool 50m\nlengths 2\nswimmer Maya: 31.00 55.00\nswimmer Priya: 31.00 1:05.00",
    "pool 25m\nlengths 4\nswimmer Maya: ? 31.00 ? 55.00",
  )
  expect_doubted(text, ["31.00", "55.00"])
}

test "a doubtful finish is marked in the result, and still sets a record" with scenarios {
  sharks = relay_sheet(4, ["14.50 31.00, 45.50 1:02.00, 1:16.50 1:33.00, 1:47.50 1:54.00"])
  with_sheet("record Otters: 2:00.00\n{sharks}", () => {
    rows = printout.rows(run_command("sheet --results").stdout)
    expect rows[0] == "1 Sharks 1:54.00! new club record"
  })
}

test "an impossible time or record is marked, and used as recorded" with scenarios {
  text = """
    pool 50m
    lengths 1
    stroke freestyle
    record Rec: 2.90
    heat 1
    swimmer Maya: 31:20.00
    heat 1
    swimmer Zoe: 30.80
    """
  stdout = """
    Race replay
    50 m freestyle, 50 m pool
    Club record 2.90!, Rec

    Place  Name  Heat       Time        Gap
        1  Zoe   1         30.80
        2  Maya  1     31:20.00!  +30:49.20

    Wall       Maya    Zoe
    50 m  31:20.00!  30.80

    {legend}
    """
  stderr = "race-replay: line 6: check Maya: 31:20.00 at 50 m means 50 m in 31:20.00, "
    + "which is hardly moving\n"
    + "race-replay: line 4: check Rec: 2.90 at 50 m means 50 m in 2.90, "
    + "which is faster than anyone swims\n"
  with_sheet(text, () => {
    expect run_command("sheet --results") == CommandResult { stdout, stderr }
  })
}

test "a slower swimmer who swims evenly gets no mark" with scenarios {
  text = relay_sheet(4, ["14.50 31.00, 50.20 1:12.00, 1:26.50 1:43.00, 1:57.50 2:14.00"])
  expect_doubted(text, [])
}
