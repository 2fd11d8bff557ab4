test "reads the ways that a coach writes a time" {
  expect parse("14") == 1400
  expect parse("14.2") == 1420
  expect parse("62.05") == 6205
  expect parse("1:02.05") == 6205
  expect parse("75:00") == 450_000
  expect parse("23:59:59.99") == 8_639_999
}

test "refuses what it would have to guess at or round" {
  expect parse(each("", ".5", "14.", "14.205", "14,2", "-3", "+3", "1e2", "1.02.50")) is none
  expect parse(each("1:2.5", "1:60", "1.5:02", ":30", "1:", "1:00:00:00")) is none
  expect parse(each("24:00:00", "4294967295:00:00", "99999999999999999999")) is none
}

test "writes only the fields that it needs" {
  expect format(5) == "0.05"
  expect format(5999) == "59.99"
  expect format(6000) == "1:00.00"
  expect format(366_205) == "1:01:02.05"
}

test "a written time reads back the same" (time: Time) { expect parse(format(time)) == time }
