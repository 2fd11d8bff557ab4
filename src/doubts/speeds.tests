import ../doubts { doubted_walls, messages }
import ../event { Event }

test "an inhuman speed is noticed with no other length to go by" {
  expect messages([none, 1500])
    == ["15.00 at 50 m means 50 m in 15.00, which is faster than anyone swims"]
  expect messages([85_200]) == ["14:12.00 at 25 m means 25 m in 14:12.00, which is hardly moving"]
}

test "a time that can't be right isn't excused by marking the one before it" {
  // 31:00 was typed for 31.00, and then lap times were typed for running times.
  expect messages([1450, 186_000, none]).last()
    == "31:00.00 at 50 m means 50 m in 31:00.00, which is hardly moving"
  expect messages([1450, 1650, none]).last()
    == "16.50 at 50 m means 50 m in 16.50, which is faster than anyone swims"
}

test "a speed is only impossible beyond 3 m/s or 0.15 m/s" {
  (pool, quickest, slowest) = each(
    (Pool { size: 3333, unit: :meter }, 1111, 22_220),
    (Pool { size: 2500, unit: :yard }, 762, 15_240),
  )
  sprint = Event { pool, lengths: 1 }
  for time in [quickest, slowest] { expect doubted_walls(sprint, [time]).is_empty() }
  for time in [quickest - 1, slowest + 1] { expect doubted_walls(sprint, [time]) == [0] }
}
