import ./samples { Laps, freestyle, readings, relay_lane, swimmer }

test "a doubtful time is flagged, and still swum as it was recorded" {
  lane = Lane(freestyle(5), swimmer([1400, 3600, 4600, 6200, none]))
  expect [0, 1, 4].map(wall => lane.label(wall)) == ["14.00", "36.00!", "~1:18.00"]
  expect lane.distance(3599) < lane.distance(3600)
  expect lane.distance(3600) == 2 * whole
}

test "a whole swim moves forward, and reaches each recorded wall on time" (laps: Laps, time: u16) {
  times = readings(laps)
  lane = Lane(freestyle(laps.size), swimmer(times))
  expect lane.distance(0) == 0
  expect lane.distance(time) <= lane.distance(Int(time) + 1)
  for wall, reading in times {
    recorded = reading else continue
    expect lane.distance(recorded - 1) < (wall + 1) * whole
    expect lane.distance(recorded) == (wall + 1) * whole
  }
}

test "a relay swimmer stays on the block for the takeover" {
  lane = relay_lane("14 30, +0.5 44 60")
  expect lane.distance(each(3000, 3050)) == 2 * whole
  expect lane.distance(3055) > 2 * whole
  expect relay_lane("14 30, +14 44 60") fails entry.Mistake { line: some(6), .. }
}

test "an estimate makes room for a long takeover" {
  expect relay_lane("14.00 30.00, +20.00 ? 1:05").label(2) == "~57.08"
  expect relay_lane("14.00 ?, +20.00 50 1:05").label(1) == "~22.63"
  expect relay_lane("14.00 30.00, +20.00 ? ?").label(2) == "~1:04.29"
}

test "a long takeover doesn't leave an estimated length to be swum in a moment" {
  expect relay_lane("14.00 30.00, +16.00 ? 1:05").label(2) == "~54.96"
  expect relay_lane("14.00 30.00, +14.20 ? ?").label(2) == "~58.49"
  expect relay_lane("14.00 ?, +10.00 54.29 1:10.29").label(1) == "~29.85"
}

type LongWait = Int where 200 < it <= 6000
type Swum = Int where 1200 <= it <= 3000

test "how long a slow takeover lasts doesn't change how fast anyone swims" (
  lengths: [Swum; 4],
  waits: [LongWait; 2],
) {
  missed: List<Int> = each([1], [2], [1, 2], [2, 3], [1, 2, 3])
  swims = waits.map(wait => {
    times = List.filled_by(4, wall => {
      time = lengths[..wall + 1].sum(length => Int(length)) + if wall >= 2 { wait } else { 0 }
      if missed.has(wall) { "?" } else { stopwatch.format(time) }
    })

    lane = relay_lane("{times[..2].join(" ")}, +{stopwatch.format(wait)} {times[2..].join(" ")}")
    lane.crossings.map(crossing => crossing.touches() - crossing.leaves())
  })

  expect swims[0] == swims[1]
}

test "a takeover is only refused if the recorded times leave no room for it" {
  expect relay_lane("14 30, +34.98 ? 65").label(2) == "~1:04.99"
  expect relay_lane("14 30, +34.99 ? 65") fails entry.Mistake { line: some(6), .. }
  expect relay_lane("14 ?, +35.98 50 65").label(1) == "~14.01"
  expect relay_lane("14 ?, +35.99 50 65") fails entry.Mistake { line: some(6), .. }
}

test "an ordinary takeover doesn't move an estimate" {
  expect relay_lane("14 30, +0.5 ? 60").splits == relay_lane("14 30, ? 60").splits
}

test "a relay swimmer's missed time comes from their own length, and not a teammate's" {
  expect relay_lane("12.5 26.5, 51.5 ?").label(3) == "~1:19.50"
  expect relay_lane("12.5 ?, 51.5 79.5").label(1) == "~26.50"
}

test "a mistyped change doesn't set the pace for a later estimate" {
  // 41 should be 31, and makes the next length seem to take 4.50.
  lane = relay_lane("14.5 41, 45.5 ?")
  expect [1, 3].map(wall => lane.label(wall)) == ["41.00!", "~1:01.88"]
}

test "a slow takeover that gets a good time doubted doesn't spread to its pace" {
  expect relay_lane("12 ?, +2.03 47.18 64.44").splits[1]
    == relay_lane("12 ?, +4.03 49.18 66.44").splits[1]
}

test "an early or sleepy takeover is doubted, and a slower teammate isn't" {
  expect relay_lane("14 30, {each("-0.03", "+2")} 55 83").doubts.is_empty()
  expect relay_lane("14 30, +2.01 45 61").doubts[0].message == "waited 2.01 on the block"
  early = relay_lane("14 30, -0.04 44 60")
  expect early.doubts[0].message == "left 0.04 before the touch"
  expect early.label(2) == "44.00"
}
