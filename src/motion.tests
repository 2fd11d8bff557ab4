const short_course = Pool { size: 2500, unit: :meter }

// The distance covered in the tenth of a second after `time`.
fn Crossing.speed(self, time: Time) -> Int { @progress(time + 10) - @progress(time) }

test "a swimmer surges off the wall and then settles, and a dive surges more" {
  turn = fit(short_course, :turn, 0, 1600)
  expect turn.speed(40) > turn.speed(800) * 3 / 2
  expect turn.speed(40) > turn.speed(150) > turn.speed(400) > turn.speed(1590)
  expect fit(short_course, :dive, 0, 1600).speed(40) > turn.speed(40)
}

test "the speed never jumps once the push is over" {
  crossing = fit(short_course, each(Start.all), 0, 1600)
  rounding = 2  // Each speed is a difference of positions that were rounded down.
  for time in crossing.push.end..1590 {
    expect (crossing.speed(time + 1) - crossing.speed(time)).abs()
      <= crossing.speed(time) / 100 + rounding
  }
}

test "a swimmer surfaces within the 15 m that the rules allow" {
  pool = Pool { size: each(2500, 5000), unit: :meter }
  crossing = fit(pool, each(Start.all), 0, 3000)
  expect 400 < crossing.progress(crossing.swim.start) * pool.size / whole < 1500
}

test "any two times can be fitted" (pool: Pool, start: Start, a: Time, b: Time) {
  if a == b { return }
  crossing = fit(pool, start, min(a, b), max(a, b))
  expect crossing.progress(min(a, b)) == 0
  expect crossing.progress(max(a, b) - 1) < whole
  expect crossing.progress(max(a, b)) == whole
}
