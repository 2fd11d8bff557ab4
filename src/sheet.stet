// Reads the coach's time sheet. README.md describes the format.
import unicode
import ./entry { Entry, Leg, Mistake }
import ./event { Count, Event, Pool, PoolSize, Stroke, Style, Unit }
import ./stopwatch { Time }

pub data Sheet { title: Text?, event: Event, entries: List<Entry> }

type Keyword = title | pool | lengths | stroke | heat | swimmer

// A line of the sheet, split after its first word.
type Line { number: Int, keyword: Keyword, rest: Text }

fn Line.mistake(self, message: Str) -> Mistake { Mistake { line: @number, message } }

pub fn parse(text: Str) -> Sheet {
  lines = read_lines(text)
  race = read_event(lines)
  entries = read_entries(lines, race)
  if entries.is_empty() {
    fail Mistake { line: none, message: "the sheet has no swimmers" }
  }

  Sheet { title: only_line(lines, :title)?.rest, event: race, entries }
}

fn read_lines(text: Str) -> List<Line> {
  var lines = List<Line>()
  for index, line in text.trim_prefix("\u{FEFF}").lines() {
    words = unicode.words(line)
    first = words.first() else continue
    if first.starts_with("#") { continue }

    keyword = Keyword.from_name(first.lower_ascii()) else {
      known = Keyword.all.map(word => word.name).join(", ")
      fail Mistake { line: index + 1, message: "'{first}' can't begin a line. Use one of: {known}" }
    }

    if words.size == 1 {
      fail Mistake { line: index + 1, message: "nothing follows '{first}'" }
    }

    lines.push(Line { number: index + 1, keyword, rest: words[1..].join(" ") })
  }

  lines
}

// Finds a line that a sheet may have just once.
fn only_line(lines: [Line], keyword: Keyword) -> Line? {
  found = lines.filter(line => line.keyword == keyword)
  if found.get(1) is some(again) {
    fail again.mistake("there's already a '{keyword.name}' line")
  }

  found.first()
}

fn required_line(lines: [Line], keyword: Keyword, example: Str) -> Line {
  message = "the sheet needs a line such as '{keyword.name} {example}'"
  only_line(lines, keyword) else fail Mistake { line: none, message }
}

fn read_event(lines: [Line]) -> Event {
  pool = read_pool(required_line(lines, :pool, "25m"))
  lengths = read_count(required_line(lines, :lengths, "4"))
  stroke_line = only_line(lines, :stroke) else return Event { pool, lengths }
  style = read_style(stroke_line)
  if style is :medley and lengths % 4 != 0 {
    fail stroke_line.mistake("a medley needs a multiple of 4 lengths")
  }

  Event { pool, lengths, style }
}

fn read_pool(line: Line) -> Pool {
  written = line.rest.lower_ascii()
  for unit in Unit.all {
    number = written.strip_suffix(unit.symbol) else continue
    if stopwatch.parse_hundredths(number.trim()) is some(hundredths)
        and PoolSize.of(hundredths) is some(size) {
      return Pool { size, unit }
    }
  }

  fail line.mistake("expected a pool of 1 to 1000 m or yd, such as 25m, 33.33m or 25yd")
}

fn read_count(line: Line) -> Count {
  if line.rest.to_int() is some(number) and Count.of(number) is some(count) { return count }
  fail line.mistake("'{line.keyword.name}' needs a whole number, 1 or more")
}

fn read_style(line: Line) -> Style {
  name = line.rest.lower_ascii()
  if name == "medley" { return :medley }
  if Stroke.from_name(name) is some(stroke) { return :single(stroke) }
  fail line.mistake("expected freestyle, backstroke, breaststroke, butterfly or medley")
}

fn read_entries(lines: [Line], race: Event) -> List<Entry> {
  var entries = List<Entry>(), heat = ""
  for line in lines {
    match line.keyword {
      :heat => heat = line.rest
      :swimmer => entries.push(read_swimmer(line, heat, race))
      :title | :pool | :lengths | :stroke => {}
    }
  }

  entries
}

fn read_swimmer(line: Line, heat: Str, race: Event) -> Entry {
  (name, words) = split_name(line)
  times = read_times(line, words, race.lengths)
  Entry { name, heat, legs: [Leg { swimmer: name, line: line.number }], times }
}

// The space after the colon is what tells it from the colon in a time.
fn split_name(line: Line) -> (Str, List<Str>) {
  if line.rest.cut_text(": ") is (name, some(times)) and not name.is_blank() {
    return (name.trim(), times.words().list())
  }

  fail line.mistake("expected a name, a colon, a space and the times, as in 'Ada: 14.20 30.10'")
}

fn read_times(line: Line, words: [Str], walls: Int) -> List<Time?> {
  var times = List<Time?>()
  for word in words { times.push(read_time(line, word)) }
  if times.size != walls {
    expected = walls.with_noun("time", "times")
    fail line.mistake("expected {expected} but found {times.size}. Write ? for a missed wall")
  }

  times
}

fn read_time(line: Line, word: Str) -> Time? {
  if word == "?" { return none }
  if stopwatch.parse(word) is some(time) { return time }
  fail line.mistake("'{word}' isn't a time under 24 hours, such as 31.20 or 1:02.50")
}
