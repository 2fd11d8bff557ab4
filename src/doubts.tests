// What's believable, and what holds of every doubt. Each rule has its own tests in doubts/.
import ./samples { Laps, freestyle, readings, swimmer }
import ./stopwatch
import ./swims { Swim }

pub fn messages(times: [stopwatch.Time?]) -> List<Text> {
  find(freestyle(times.size), swimmer(times)).map(doubt => doubt.message)
}

pub fn doubted_walls(event: Event, times: [stopwatch.Time?]) -> List<Int> {
  find(event, swimmer(times)).map(doubt => doubt.length)
}

pub fn doubted_in_relay(times: [stopwatch.Time?]) -> List<Int> {
  doubted_walls(Event { ..freestyle(times.size), legs: 4 }, times)
}

test "a fast start, a fade, a sprint finish and missed walls are all believable" {
  expect messages([1380, 2950, 4580, 6260, 7990, 9760, 11_560, 13_200]).is_empty()
  expect messages([none, 2950, none, 6260, none, 9760, none, none]).is_empty()
  expect messages([none, none, none, 6260]).is_empty()
}

test "weak breaststroke in a medley is believable" {
  expect find(Event { ..freestyle(4), style: :medley }, swimmer([1600, 3600, 6300, 8100]))
    .is_empty()
}

test "a believable swim has no doubts" (swim: Swim) {
  expect doubted_walls(swim.event(), swim.times(0, 0)).is_empty()
}

test "a watch that was stopped late is noticed" {
  expect messages([1400, 3000, 4600, 7200])
    == ["1:12.00 at 100 m means 25 m in 26.00, where the other lengths suggest about 16 s"]
}

test "a length may be 1.2 times its swimmer's pace, or 1.6 times a teammate's" {
  for (finish, is_doubted) in [(5930, true), (5935, false), (6519, false), (6521, true)] {
    expect doubted_walls(freestyle(4), [1400, 3000, 4600, finish]).has(3) == is_doubted
  }

  for (finish, is_doubted) in [(5437, true), (5438, false), (6899, false), (6901, true)] {
    expect doubted_in_relay([1500, 3000, 4500, finish]).has(3) == is_doubted
  }
}

test "only recorded times are doubted" (laps: Laps) {
  doubts = find(freestyle(laps.size), swimmer(readings(laps)))
  expect doubts.all(doubt => not laps[doubt.length].is_missed)
}

test "the last wall that a swimmer reached stands in for the finish" {
  expect doubted_walls(freestyle(8), [1450, 2400]) == [0, 1]
  expect doubted_walls(freestyle(8), [1400, 3000, 4850, 6050]) == [2, 3]
  expect doubted_walls(freestyle(8), [2050, 3100, none]) == [0]
}

test "a freestyle swim that stops early is doubted as a shorter race would be" (laps: Laps) {
  entry = swimmer(readings(laps))
  expect find(freestyle(laps.size + 3), entry) == find(freestyle(laps.size), entry)
}
