import ./samples { Laps, freestyle, readings, swimmer }

fn messages(times: [stopwatch.Time?]) -> List<Text> {
  find(freestyle(times.size), swimmer(times)).map(doubt => doubt.message)
}

test "a fast start, a fade, a sprint finish and missed walls are all believable" {
  expect messages([1380, 2950, 4580, 6260, 7990, 9760, 11_560, 13_200]).is_empty()
  expect messages([none, 2950, none, 6260, none, 9760, none, none]).is_empty()
  expect messages([none, none, none, 6260]).is_empty()
}

test "weak breaststroke in a medley is believable" {
  expect find(Event { ..freestyle(4), style: :medley }, swimmer([1600, 3600, 6300, 8100]))
    .is_empty()
}

test "one mistyped wall is blamed, and its neighbors aren't" {
  expect messages([1400, 3600, 4600, 6200])
    == ["36.00 at 50 m looks too late for the walls on either side"]
  expect messages([1400, 3000, 4100, 6200, 7800])
    == ["41.00 at 75 m looks too early for the walls on either side"]
}

test "a watch that was stopped late is noticed" {
  expect messages([1400, 3000, 4600, 7200])
    == ["1:12.00 at 100 m means 25 m in 26.00, where the other lengths suggest about 16 s"]
}

test "an inhuman speed is noticed with no other length to go by" {
  expect messages([none, 1500])
    == ["15.00 at 50 m means 50 m in 15.00, which is faster than anyone swims"]
  expect messages([85_200]) == ["14:12.00 at 25 m means 25 m in 14:12.00, which is hardly moving"]
}

test "only recorded times are doubted" (laps: Laps) {
  doubts = find(freestyle(laps.size), swimmer(readings(laps)))
  expect doubts.all(doubt => not laps[doubt.length].is_missed)
}
