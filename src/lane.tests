import ./samples { Laps, freestyle, readings, relay_lane, swimmer }

test "a doubtful time is flagged, and still swum as it was recorded" {
  lane = Lane(freestyle(5), swimmer([1400, 3600, 4600, 6200, none]))
  expect [0, 1, 4].map(wall => lane.label(wall)) == ["14.00", "36.00!", "~1:18.00"]
  expect lane.distance(3599) < lane.distance(3600)
  expect lane.distance(3600) == 2 * whole
}

test "a whole swim moves forward, and reaches each recorded wall on time" (laps: Laps, time: u16) {
  times = readings(laps)
  lane = Lane(freestyle(laps.size), swimmer(times))
  expect lane.distance(0) == 0
  expect lane.distance(time) <= lane.distance(Int(time) + 1)
  for wall, reading in times {
    recorded = reading else continue
    expect lane.distance(recorded - 1) < (wall + 1) * whole
    expect lane.distance(recorded) == (wall + 1) * whole
  }
}

test "a relay swimmer stays on the block for the takeover" {
  lane = relay_lane("14 30, +0.5 44 60")
  expect lane.distance(each(3000, 3050)) == 2 * whole
  expect lane.distance(3055) > 2 * whole
  expect relay_lane("14 30, +14 44 60") fails entry.Mistake { line: some(6), .. }
}
