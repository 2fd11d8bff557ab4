// Times as a stopwatch shows them. They're whole hundredths of a second, so ties are exact.

pub const second = 100
const minute = 60 * second
const hour = 60 * minute
const day = 24 * hour

// The time since the start of a race, or between two moments in it.
pub type Time = Int where 0 <= it < day

// Reads a number with up to two decimals, such as 33.3, as a count of hundredths.
pub fn parse_hundredths(text: Str) -> Int? {
  (whole, decimals) = text.cut('.')
  hundreds = Int(try u32.of(try whole.parse_digits(10))) * 100
  digits = decimals else return hundreds
  if not 1 <= digits.size <= 2 { return none }
  hundreds + Int(try digits.pad_end(2, '0').parse_digits(10))
}

// Reads 62.5, 1:02.50 or 1:01:02.50.
pub fn parse(text: Str) -> Time? {
  fields = text.split(':').list()
  if fields.size > 3 { return none }

  var total = 0
  for at, field in fields {
    value = try parse_hundredths(field)
    (whole, decimals) = field.cut('.')
    if at > 0 and (whole.size != 2 or value >= minute) { return none }
    if at < fields.size - 1 and decimals is not none { return none }
    total = total * 60 + value
  }

  Time.of(total)
}

pub fn format(time: Time) -> Text {
  seconds = time % minute / second
  decimals = (time % second).zero_pad(2)
  if time < minute { return "{seconds}.{decimals}" }

  minutes = time % hour / minute
  if time < hour { return "{minutes}:{seconds.zero_pad(2)}.{decimals}" }
  "{time / hour}:{minutes.zero_pad(2)}:{seconds.zero_pad(2)}.{decimals}"
}

// Drops the hundredths, as a running clock does.
pub fn format_tenths(time: Time) -> Text {
  written = format(time)
  written[..written.size - 1]
}
