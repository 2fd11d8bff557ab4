// Reads the coach's time sheet. README.md describes the format.
import unicode
import ./entry { Code, Entry, Leg, Mistake, Ruling, Takeover }
import ./event { Count, Event, Pool, PoolSize, Stroke, Style, Unit }
import ./stopwatch { Time }

pub data Sheet { title: Text?, event: Event, entries: List<Entry>, record: Entry? }
  where entries.size > 0, entries.all(entry => entry.fits(event)), (record?.fits(event) else true)

type Keyword = title | pool | lengths | legs | stroke | record | heat | team | swimmer

// A line of the sheet, split after its first word.
type Line { number: Int, keyword: Keyword, rest: Text }

fn Line.mistake(self, message: Str) -> Mistake { Mistake { line: @number, message } }

pub fn parse(text: Str) -> Sheet {
  lines = read_lines(text)
  event = read_event(lines)
  entries = read_entries(lines, event)
  if entries.is_empty() {
    fail Mistake { line: none, message: "the sheet has no swimmers" }
  }

  record = if only_line(lines, :record) is some(line) {
    some(read_record(line, event))
  } else {
    none
  }

  Sheet { title: only_line(lines, :title)?.rest, event, entries, record }
}

// All of Unicode's line breaks but LF. CR LF comes before CR, so that it counts once.
const other_line_breaks: List<Text> = [
  "\r\n",
  "\r",
  "\u{B}",
  "\u{C}",
  "\u{85}",
  "\u{2028}",
  "\u{2029}",
]

fn read_lines(text: Str) -> List<Line> {
  var with_line_feeds: Text = text
  for line_break in other_line_breaks {
    with_line_feeds = with_line_feeds.replace(line_break, "\n")
  }

  var lines = List<Line>()
  for index, line in with_line_feeds.trim_prefix("\u{FEFF}").lines() {
    words = unicode.words(line)
    first = words.first() else continue
    if first.starts_with("#") { continue }

    keyword = Keyword.from_name(first.lower_ascii()) else {
      known = Keyword.all.map(word => word.name).join(", ")
      fail Mistake { line: index + 1, message: "'{first}' can't begin a line. Use one of: {known}" }
    }

    if words.size == 1 {
      fail Mistake { line: index + 1, message: "nothing follows '{first}'" }
    }

    lines.push(Line { number: index + 1, keyword, rest: words[1..].join(" ") })
  }

  lines
}

// Finds a line that a sheet may have just once.
fn only_line(lines: [Line], keyword: Keyword) -> Line? {
  found = lines.filter(line => line.keyword == keyword)
  if found.get(1) is some(again) {
    fail again.mistake("there's already a '{keyword.name}' line")
  }

  found.first()
}

fn required_line(lines: [Line], keyword: Keyword, example: Str) -> Line {
  message = "the sheet needs a line such as '{keyword.name} {example}'"
  only_line(lines, keyword) else fail Mistake { line: none, message }
}

fn read_event(lines: [Line]) -> Event {
  pool = read_pool(required_line(lines, :pool, "25m"))
  lengths = read_count(required_line(lines, :lengths, "4"))
  legs = if only_line(lines, :legs) is some(line) { read_legs(line, lengths) } else { 1 }
  stroke_line = only_line(lines, :stroke) else return Event { pool, lengths, legs }
  style = read_style(stroke_line)
  if style is :medley {
    if lengths % 4 != 0 {
      fail stroke_line.mistake("a medley needs a multiple of 4 lengths")
    }

    if legs is not 1 | 4 { fail stroke_line.mistake("a medley relay needs 4 legs") }
  }

  Event { pool, lengths, legs, style }
}

fn read_legs(line: Line, lengths: Count) -> Count {
  legs = read_count(line)
  if lengths % legs != 0 {
    fail line.mistake("the lengths don't divide into {legs} equal legs")
  }

  legs
}

fn read_pool(line: Line) -> Pool {
  written = line.rest.lower_ascii()
  for unit in Unit.all {
    number = written.strip_suffix(unit.symbol) else continue
    if stopwatch.parse_hundredths(number.trim()) is some(hundredths)
        and PoolSize.of(hundredths) is some(size) {
      return Pool { size, unit }
    }
  }

  fail line.mistake("expected a pool of 1 to 1000 m or yd, such as 25m, 33.33m or 25yd")
}

fn read_count(line: Line) -> Count {
  if line.rest.to_int() is some(number) and Count.of(number) is some(count) { return count }
  fail line.mistake("'{line.keyword.name}' needs a whole number, 1 or more")
}

fn read_style(line: Line) -> Style {
  name = line.rest.lower_ascii()
  if name == "medley" { return :medley }
  if Stroke.from_name(name) is some(stroke) { return :single(stroke) }
  fail line.mistake("expected freestyle, backstroke, breaststroke, butterfly or medley")
}

// A `swimmer` or `record` line, cut into its parts. Nothing in it has been checked yet, since a
// team's swimmers are counted before any of their lines is refused.
type LineParts {
  line: read Line,
  name: Str,           // empty if there's no name and colon
  numbers: List<Str>,  // any takeover, and then a word for each wall
  ruling: WrittenRuling?,
}

// `word` is the code as the coach spelled it.
type WrittenRuling { code: Code, word: Str, reason: List<Str> }

fn LineParts.new(line: Line) -> LineParts {
  // The space after the colon is what tells it from the colon in a time.
  (name, some(rest)) = line.rest.cut_text(": ")
    else return LineParts { line, name: "", numbers: [], ruling: none }

  var numbers = List<Str>(), ruling: WrittenRuling? = none
  for word in rest.words() {
    if edit ruling is some(written) {
      written.reason.push(word)
    } else if code_in(word) is some(code) {
      ruling = WrittenRuling { code, word, reason: [] }
    } else {
      numbers.push(word)
    }
  }

  LineParts { line, name: name.trim(), numbers, ruling }
}

fn LineParts.stops_short(self) -> Bool { @ruling is some(written) and written.code.stops_short() }

const punctuation = ascii_set("(),.:;")

// Sees through punctuation, so that `DQ:` can be refused with advice.
fn code_in(word: Str) -> Code? { Code.from_name(word.trim_chars(punctuation).lower_ascii()) }

fn read_entries(lines: [Line], event: Event) -> List<Entry> {
  var entries = List<Entry>(), heat = "", next = 0
  while next < lines.size {
    line = lines[next]
    next += 1
    match line.keyword {
      :heat => heat = line.rest
      :swimmer if event.is_relay() => fail line.mistake("a relay swimmer goes below a 'team' line")
      :swimmer => {
        parts = LineParts(line)
        entries.push(read_entry(parts.name, line.number, heat, [parts], event))
      }
      :team => {
        team = read_team(line, lines[next..], heat, event)
        next += team.legs.size
        entries.push(team)
      }
      :title | :pool | :lengths | :legs | :stroke | :record => {}
    }
  }

  entries
}

fn read_team(team: Line, below: [Line], heat: Str, event: Event) -> Entry {
  if not event.is_relay() { fail team.mistake("a relay needs a line such as 'legs 4'") }
  check_team_name(team)
  members = below.find_where(line => line.keyword != :swimmer) else below.size
  swimmers = below[..members].map(line => LineParts(line))
  if members != event.legs
      and not swimmers.first_items(event.legs).any(parts => parts.stops_short()) {
    fail team.mistake("{team.rest} needs {event.legs} swimmers but has {members}")
  }

  read_entry(team.rest, team.number, heat, swimmers, event)
}

// A code that was taken for part of the name would leave the team its place.
fn check_team_name(team: Line) {
  words = team.rest.words().list()
  for at in 1..words.size {
    code = code_in(words[at]) else continue
    if at == words.size - 1 or words[at - 1].ends_with(":") {
      fail team.mistake(
        "write {code.word} on the swimmer's own line, and not after the team's name"
      )
    }
  }
}

// Reads a line for each leg.
fn read_entry(name: Str, name_line: Int, heat: Str, swimmers: [LineParts], event: Event) -> Entry {
  var legs = List<Leg>(), times = List<Time?>(), ruling: Ruling? = none
  for parts in swimmers {
    line = parts.line
    check_name(parts)
    takeover = read_takeover(parts)
    if takeover is not none and legs.is_empty() {
      fail line.mistake("only a relay's later swimmers have a takeover time")
    }

    own_ruling = read_ruling(parts)
    if not legs.is_empty() { check_later_leg(line, name, ruling?.code, own_ruling?.code) }
    first_time = if takeover is none { 0 } else { 1 }
    readings = parts.numbers[first_time..]
    times.append(read_times(line, readings, event.lengths_per_leg(), own_ruling?.code))
    ruling = ruling else own_ruling

    // A takeover with no wall after it is ignored.
    legs.push(Leg {
      swimmer: parts.name,
      line: line.number,
      takeover: if readings.is_empty() { none } else { takeover },
    })
  }

  Entry { name, line: name_line, heat, legs, times, ruling }
}

fn check_name(parts: LineParts) {
  if not parts.name.is_empty() { return }
  fail parts.line.mistake(
    "expected a name, a colon, a space and the times, as in 'Ada: 14.20 30.10'"
  )
}

fn check_later_leg(line: Line, team: Str, earlier: Code?, own: Code?) {
  if earlier is some(code) {
    if code.stops_short() {
      fail line.mistake("{team} already has a {code.word}. List no more swimmers after it")
    }

    if own is not none {
      fail line.mistake("{team} already has a {code.word}. Write just one word for a team")
    }
  }

  if own == :dns {
    fail line.mistake("only a team's first swimmer can be DNS. Write DNF")
  }
}

fn read_ruling(parts: LineParts) -> Ruling? {
  line = parts.line
  WrittenRuling { code, word, reason } = try parts.ruling
  if not word.equals_no_case_ascii(code.word) {
    fail line.mistake("write {code.word} in place of '{word}'")
  }

  if are_times(reason) {
    fail line.mistake("write any times before {code.word}, and only a reason in words after it")
  }

  Ruling { code, swimmer: parts.name, reason: reason.join(" ") }
}

// Whether the words are just walls' times, with or without a takeover.
fn are_times(words: [Str]) -> Bool {
  words.any(is_reading) and words.all(word => is_reading(word.trim_prefix("+").trim_prefix("-")))
}

fn is_reading(word: Str) -> Bool { word == "?" or stopwatch.parse(word) is not none }

// A record has just its finishing time, or a time for each wall.
fn read_record(line: Line, event: Event) -> Entry {
  parts = LineParts(line)
  check_name(parts)
  if parts.ruling is some(written) {
    fail line.mistake("a record can't have {written.code.word}. Write just its times")
  }

  walls = if parts.numbers.size == 1 { 1 } else { event.lengths }
  var times: List<Time?> = List.filled(event.lengths - walls, none)
  times.append(read_times(line, parts.numbers, walls))
  legs = List.filled(event.legs, Leg { swimmer: parts.name, line: line.number })
  record = Entry { name: parts.name, line: line.number, heat: "", legs, times }
  if record.counted_finish() is none { fail line.mistake("the record needs its finishing time") }
  record
}

// A takeover is told from a wall's time by its sign.
fn read_takeover(parts: LineParts) -> Takeover? {
  word = try parts.numbers.first()
  if word.strip_prefix("+") is some(delay) { return :after_touch(read_time(parts.line, delay)) }
  if word.strip_prefix("-") is some(lead) { return :before_touch(read_time(parts.line, lead)) }
  none
}

// `code` is the one that follows the times, if any does.
fn read_times(line: Line, words: [Str], walls: Int, code: Code? = none) -> List<Time?> {
  var times = List<Time?>()
  for word in words {
    times.push(if word == "?" { none } else { read_time(line, word) })
  }

  if miscount(times.size, walls, code) is some(message) { fail line.mistake(message) }
  times
}

fn miscount(found: Int, walls: Int, code: Code?) -> Text? {
  all = walls.with_noun("time", "times")
  match code {
    some(:dns) if found > 0 =>
      "DNS can't follow a time or ?. Write DNS alone, or DNF if they started"
    some(:dnf) if found >= walls =>
      "DNF needs fewer than {all}. Write it for whoever stopped, after the walls they reached"
    some(:dq) if found < walls =>
      "DQ needs {all}. Write ? for a missed wall, or DNF if they stopped"
    some(:dq) | none if found != walls =>
      "expected {all} but found {found}. Write ? for a missed wall"
    else => none
  }
}

fn read_time(line: Line, word: Str) -> Time {
  if stopwatch.parse(word) is some(time) { return time }
  fail line.mistake("'{word}' isn't a time under 24 hours, such as 31.20 or 1:02.50")
}
