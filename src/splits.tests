import ./entry { Leg }
import ./samples { Laps, Meet, freestyle, readings, swimmer }

fn labels(times: [Time?]) -> List<Text> {
  complete(freestyle(times.size), swimmer(times)).map(split => split.label())
}

test "a missed wall falls between its neighbors" {
  expect labels([1400, 3000, none, 6400]) == ["14.00", "30.00", "~47.00", "1:04.00"]
}

test "the length with the dive gets less of the time" {
  expect labels([none, 5300]) == ["~25.00", "53.00"]
}

test "a missed finish follows the recent lengths, and ignores one wild one" {
  expect labels([2500, none]) == ["25.00", "~53.00"]
  expect labels([1400, 3000, 4600, 9000, none])[4] == "~1:46.00"
  expect labels([1300, 2800, 4300, 5800, 7300, 9300, 11_300, none])[7] == "~2:13.00"
}

test "a wrong time between a swimmer's only two lengths doesn't move a missed finish" {
  expect labels([each(600, 1250, 2000), 2650, none])[2] == "~40.50"
}

test "a missed change of stroke goes by the swimmer's own pace in each stroke" {
  // This swimmer takes 20 s for backstroke and 30 s for breaststroke.
  medley = Event { ..freestyle(8), style: :medley }
  splits = complete(medley, swimmer([1600, 3400, 5400, none, 10_400, 13_400, 15_100, 16_800]))
  expect splits[3] == Split { time: 7400, is_estimate: true }
}

test "a medley that stops early keeps its strokes where the whole event has them" {
  // The third length is backstroke, which is slower than the butterfly before it.
  medley = Event { ..freestyle(8), style: :medley }
  expect complete(medley, swimmer([2700, 5724, none])).map(split => split.time)
    == [2700, 5724, 8888]
}

test "times that nobody could have swum are refused" {
  expect labels([1400, each(1399, 1400)]) fails Mistake { line: some(3), .. }
  expect labels([0, 1400]) fails Mistake { line: some(3), .. }
  expect labels([1400, none, 1401]) fails Mistake { line: some(3), .. }
  expect labels([none, none]) fails Mistake { line: some(3), .. }
  expect labels([8_000_000, none]) fails Mistake { line: some(3), .. }
}

test "whichever walls are missed, each comes after the last, and only they have a ~" (laps: Laps) {
  splits = complete(freestyle(laps.size), swimmer(readings(laps)))
  var previous = 0
  for wall, split in splits {
    expect split.time > previous
    expect split.label().starts_with("~") == laps[wall].is_missed
    previous = split.time
  }
}

type SlowWait = Int where 201 <= it <= 3000

test "waits of over 2 s delay each later wall by just that much, estimated or not" (
  meet: Meet,
  waits: [SlowWait?; 4],
) {
  race = meet.event()
  leg = Leg { swimmer: "Ada", line: 3 }
  for team in meet.teams {
    if not team.is_timed(race) { continue }
    prompt = Entry { ..swimmer(team.times(race)), legs: List.filled(race.legs, leg) }
    var delayed = copy prompt, expected = complete(race, prompt)
    for number in 1..race.legs {
      wait = waits[number] else continue
      delayed.legs[number].takeover = :after_touch(wait)
      for wall in number * race.lengths_per_leg()..expected.size {
        delayed.times[wall] = delayed.times[wall].map(time => time + wait)
        expected[wall].time += wait
      }
    }

    expect complete(race, delayed) == expected
  }
}
