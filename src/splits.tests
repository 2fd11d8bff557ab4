import server/scenarios { CommandResult, run_command }
import ./doubts { doubted_walls }
import ./entry { Leg }
import ./main { with_sheet }
import ./printout { legend }
import ./race { Race }
import ./report
import ./samples { Laps, Meet, freestyle, readings, relay_lane, swimmer }
import ./sheet
import ./swims { LongSwim, Typo }

fn labels(times: [Time?]) -> List<Text> {
  complete(freestyle(times.size), swimmer(times)).map(split => split.label())
}

test "a missed wall falls between its neighbors" {
  expect labels([1400, 3000, none, 6400]) == ["14.00", "30.00", "~47.00", "1:04.00"]
}

test "the length with the dive gets less of the time" {
  expect labels([none, 5300]) == ["~25.00", "53.00"]
}

test "a missed finish follows the recent lengths, and ignores one wild one" {
  expect labels([2500, none]) == ["25.00", "~53.00"]
  expect labels([1400, 3000, 4600, 9000, none])[4] == "~1:46.00"
  expect labels([1300, 2800, 4300, 5800, 7300, 9300, 11_300, none])[7] == "~2:13.00"
}

test "a wrong time between a swimmer's only two lengths doesn't move a missed finish" {
  expect labels([each(600, 1250, 2000), 2650, none])[2] == "~40.50"
}

test "a missed change of stroke goes by the swimmer's own pace in each stroke" {
  // This swimmer takes 20 s for backstroke and 30 s for breaststroke.
  medley = Event { ..freestyle(8), style: :medley }
  splits = complete(medley, swimmer([1600, 3400, 5400, none, 10_400, 13_400, 15_100, 16_800]))
  expect splits[3] == Split { time: 7400, is_estimate: true }
}

test "a medley that stops early keeps its strokes where the whole event has them" {
  // The third length is backstroke, which is slower than the butterfly before it.
  medley = Event { ..freestyle(8), style: :medley }
  expect complete(medley, swimmer([2700, 5724, none])).map(split => split.time)
    == [2700, 5724, 8888]
}

test "times that nobody could have swum are refused" {
  expect labels([1400, each(1399, 1400)]) fails Mistake { line: some(3), .. }
  expect labels([0, 1400]) fails Mistake { line: some(3), .. }
  expect labels([1400, none, 1401]) fails Mistake { line: some(3), .. }
  expect labels([none, none]) fails Mistake { line: some(3), .. }
  expect labels([8_000_000, none]) fails Mistake { line: some(3), .. }
}

test "whichever walls are missed, each comes after the last, and only they have a ~" (laps: Laps) {
  splits = complete(freestyle(laps.size), swimmer(readings(laps)))
  var previous = 0
  for wall, split in splits {
    expect split.time > previous
    expect split.label().starts_with("~") == laps[wall].is_missed
    previous = split.time
  }
}

test "lap times are refused even if only the last one falls" with scenarios {
  stderr = "race-replay: line 3: 16.92 at 100 m can't follow 17.05. Times run from the start. "
    + "Correct the wrong one, or write ? for it\n"
  with_sheet("pool 25m\nlengths 4\nswimmer Maya: 14.62 16.43 17.05 16.92\n", () => {
    expect run_command("sheet --results") == CommandResult { exit_code: 1, stderr }
  })
}

test "a relay swimmer's missed time comes from their own length, and not a teammate's" {
  expect relay_lane("12.5 26.5, 51.5 ?").label(3) == "~1:19.50"
  expect relay_lane("12.5 ?, 51.5 79.5").label(1) == "~26.50"
}

test "a mistyped change doesn't set the pace for a later estimate" {
  // 41 should be 31, and makes the next length seem to take 4.50.
  lane = relay_lane("14.5 41, 45.5 ?")
  expect [1, 3].map(wall => lane.label(wall)) == ["41.00!", "~1:01.88"]
}

test "a time that's singled out as wrong spoils no estimate" (swim: LongSwim, typo: Typo) {
  for wall in 0..4 * swim.part_size - 1 {
    var times = swim.times(wall - 1, wall + 1)
    typo.apply(edit times[wall], swim.duration(wall), swim.duration(wall + 1))
    if doubted_walls(swim.event(), times) != [wall] { continue }

    // If just one length is said to be odd, it may have been swum that way, so its time stands.
    if not doubts.find(swim.event(), swimmer(times))[0].message.ends_with("on either side") {
      continue
    }

    legs = List.filled(swim.event().legs, swimmer(times).legs[0])
    completed = complete(swim.event(), Entry { ..swimmer(times), legs })
    for length, split in completed {
      if not split.is_estimate { continue }

      // A teammate's pace can be out by up to half.
      estimate = split.time - time_before(completed, length)
      expect 2 * estimate < 3 * swim.duration(length) and 2 * swim.duration(length) < 3 * estimate
    }
  }
}

test "an ordinary takeover doesn't move an estimate" {
  expect relay_lane("14 30, +0.5 ? 60").splits == relay_lane("14 30, ? 60").splits
}

test "a takeover is only refused if the recorded times leave no room for it" {
  expect relay_lane("14 30, +34.98 ? 65").label(2) == "~1:04.99"
  expect relay_lane("14 30, +34.99 ? 65") fails Mistake { line: some(6), .. }
  expect relay_lane("14 ?, +35.98 50 65").label(1) == "~14.01"
  expect relay_lane("14 ?, +35.99 50 65") fails Mistake { line: some(6), .. }
}

test "a takeover that's typed without its point refuses the sheet" with scenarios {
  team = "team Sharks\nswimmer Maya: 14.62 31.05\nswimmer Tom: +34 45.10 1:01.25\n"
  stderr = "race-replay: line 6: the takeover leaves no time to swim the length\n"
  with_sheet("pool 25m\nlengths 4\nlegs 2\n{team}", () => {
    expect run_command("sheet --results") == CommandResult { exit_code: 1, stderr }
  })
}

test "an estimate makes room for a long takeover" {
  expect relay_lane("14.00 30.00, +20.00 ? 1:05").label(2) == "~57.08"
  expect relay_lane("14.00 ?, +20.00 50 1:05").label(1) == "~22.63"
  expect relay_lane("14.00 30.00, +20.00 ? ?").label(2) == "~1:04.29"
}

test "a long takeover doesn't leave an estimated length to be swum in a moment" {
  expect relay_lane("14.00 30.00, +16.00 ? 1:05").label(2) == "~54.96"
  expect relay_lane("14.00 30.00, +14.20 ? ?").label(2) == "~58.49"
  expect relay_lane("14.00 ?, +10.00 54.29 1:10.29").label(1) == "~29.85"
}

test "a slow takeover that gets a good time doubted doesn't spread to its pace" {
  expect relay_lane("12 ?, +2.03 47.18 64.44").splits[1]
    == relay_lane("12 ?, +4.03 49.18 66.44").splits[1]
}

test "a slow takeover isn't estimated as swimming in a missed finish" with scenarios {
  text = """
    pool 25m
    lengths 4
    stroke freestyle
    legs 2
    heat 1
    team Sharks
    swimmer Maya: 14.00 30.00
    swimmer Tom: +8.00 52.00 ?
    heat 1
    team Rays
    swimmer Ida: 17.00 36.00
    swimmer Sam: 53.00 1:12.00
    """
  stdout = """
    Race replay
    2 × 50 m freestyle relay, 25 m pool

    Place  Name    Heat      Time  Gap
        1  Rays    1      1:12.00
        -  Sharks  1     ~1:07.68       finish not timed

     Wall    Sharks     Rays
     25 m     14.00    17.00
     50 m     30.00    36.00
     75 m     52.00    53.00
    100 m  ~1:07.68  1:12.00

    {legend}
    """
  stderr = "race-replay: line 8: check Tom: waited 8.00 on the block\n"
  with_sheet(text, () => {
    expect run_command("sheet --results") == CommandResult { stdout, stderr }
  })
}

test "a slow takeover isn't estimated as swimming in a missed change" {
  text = """
    pool 25m
    lengths 8
    legs 4
    team Sharks
    swimmer Maya: 14.00 30.00
    swimmer Tom: +8.00 52.00 ?
    swimmer Priya: 1:22.00 1:38.00
    swimmer Leo: 1:52.00 2:08.00
    """
  expect printout.columns(report.render(Race(sheet.parse(text))))[0][3] == "~1:07.70"
}

type SlowWait = Int where 200 < it <= 6000

test "waits of over 2 s delay each later wall by just that much, estimated or not" (
  meet: Meet,
  waits: [SlowWait?; 4],
) {
  event = meet.event()
  leg = Leg { swimmer: "Ada", line: 3 }
  for team in meet.teams {
    if not team.is_timed(event) { continue }
    prompt = Entry { ..swimmer(team.times(event)), legs: List.filled(event.legs, leg) }
    var delayed = copy prompt, expected = complete(event, prompt)
    for number in 1..event.legs {
      wait = waits[number] else continue
      delayed.legs[number].takeover = :after_touch(wait)
      for wall in number * event.lengths_per_leg()..expected.size {
        delayed.times[wall] = delayed.times[wall].map(time => time + wait)
        expected[wall].time += wait
      }
    }

    expect complete(event, delayed) == expected
  }
}

type Swum = Int where 1200 <= it <= 3000

test "how long a slow takeover lasts doesn't change how fast anyone swims" (
  lengths: [Swum; 4],
  waits: [SlowWait; 2],
) {
  missed: List<Int> = each([1], [2], [1, 2], [2, 3], [1, 2, 3])
  swims = waits.map(wait => {
    times = List.filled_by(4, wall => {
      time = lengths[..wall + 1].sum(length => Int(length)) + if wall >= 2 { wait } else { 0 }
      if missed.has(wall) { "?" } else { stopwatch.format(time) }
    })

    lane = relay_lane("{times[..2].join(" ")}, +{stopwatch.format(wait)} {times[2..].join(" ")}")
    lane.crossings.map(crossing => crossing.touches() - crossing.leaves())
  })

  expect swims[0] == swims[1]
}
