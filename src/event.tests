const short_course = Pool { size: 2500, unit: :meter }

test "names events" {
  expect Event { pool: Pool { size: 3333, unit: :meter }, lengths: 3 }.name() == "100 m freestyle"
  expect Event {
    pool: Pool { size: 2500, unit: :yard },
    lengths: 8,
    legs: 4,
    style: :medley,
  }.name() == "4 × 50 yd medley relay"
}

test "an individual medley begins with butterfly, and has one dive" {
  medley = Event { pool: short_course, lengths: 8, style: :medley }
  expect [0, 1, 2, 4, 7].map(length => medley.stroke_of(length))
    == [:butterfly, :butterfly, :backstroke, :breaststroke, :freestyle]
  expect medley.start_of(0) == :dive
  expect medley.start_of(each(1..8)) == :turn
}

test "a medley relay begins in the water, and each later swimmer dives" {
  relay = Event { pool: short_course, lengths: 8, legs: 4, style: :medley }
  expect [0, 1, 2, 4, 7].map(length => relay.stroke_of(length))
    == [:backstroke, :backstroke, :breaststroke, :butterfly, :freestyle]
  expect relay.start_of(0) == :water_start
  expect relay.start_of(each(2, 4, 6)) == :dive
  expect relay.start_of(each(1, 3, 5, 7)) == :turn
}
