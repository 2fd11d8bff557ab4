import ./samples { swimmer }

test "a tie shares a place and skips the next, and a missed finish has none" {
  field = [
    swimmer([1400, 3100]),
    swimmer([1600, 3001]),
    swimmer([1200, none]),
    swimmer([none, 3001]),
    swimmer([1500, 3000]),
  ]
  expect field.map(one => outcome(field, one)?.place) == [4, 2, none, 2, 1]
  expect field.map(one => outcome(field, one)?.behind) == [100, 1, none, 1, 0]
}

test "only a recorded, winning time sets a new record" {
  field = [
    swimmer([1400, 2900]),
    swimmer([1400, 2999]),
    swimmer([1400, 3000]),
    swimmer([1400, 3001]),
    swimmer([1000, none]),
  ]
  expect field.map(one => feat(one, outcome(field, one), swimmer([none, 3000])))
    == [:breaks_record, :inside_record, :equals_record, none, none]
}
