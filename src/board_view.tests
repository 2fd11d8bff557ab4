import ./samples { fifty }

test "rows start in lane order, and end in the order of the result" {
  rows = follow(fifty("swimmer Ada: 12 ?\nswimmer Bo: 14 32\nswimmer Cy: 15 31"))
  expect rows.map(row => row.moves[0].value) == [top_of(0), top_of(1), top_of(2)]
  expect rows.map(row => row.moves.last()?.value) == [top_of(2), top_of(1), top_of(0)]
}

test "a slide ends before the next begins" {
  moves = [0, 100, 110].map(time => Keyframe { time, value: F64(time) })
  expect slides(moves, 30).map(key => key.time) == [0, 100, 110, 110, 140]
}
