import ./samples { Laps, freestyle, readings }

test "the drawn path only heads for the next wall, and is there at the recorded time" (laps: Laps) {
  times = readings(laps)
  keys = path(Lane(freestyle(laps.size), samples.swimmer(times)))
  for length, reading in times {
    own = keys[4 * length..4 * length + 4]
    (direction, wall) = if length % 2 == 0 { (1.0, right_wall) } else { (-1.0, left_wall) }
    for at in 1..4 {
      expect (own[at].value - own[at - 1].value) * direction >= 0.0
    }

    expect own[3].value + direction * F64(reach) == F64(wall)
    if reading is some(recorded) { expect own[3].time == recorded }
  }
}
