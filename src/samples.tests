// Builds the values that several modules' tests need.
import ./entry { Code, Entry, Leg, Takeover }
import ./event { Count, Event, Pool, Style }
import ./lane { Lane }
import ./race { Race }
import ./sheet
import ./stopwatch { Time }

pub fn swimmer(times: [Time?]) -> Entry {
  Entry { name: "Ada", line: 3, heat: "", legs: [Leg { swimmer: "Ada", line: 3 }], times }
}

pub fn freestyle(lengths: Count) -> Event {
  Event { pool: Pool { size: 2500, unit: :meter }, lengths }
}

// How the sheet for a 50 m race begins.
pub const fifty_header = "pool 25m\nlengths 2\n"

pub fn fifty(lines: Str) -> Race { Race(sheet.parse(fifty_header + lines)) }

// How the sheet for a relay begins, if each leg is 50 m.
pub fn relay_header(legs: Int) -> Text { "pool 25m\nlengths {2 * legs}\nlegs {legs}\n" }

const teammates: List<Text> = ["Maya", "Tom", "Priya", "Leo"]

// Each team is written as its swimmers' times, with commas between swimmers.
pub fn relay_sheet(legs: Int, teams: [Str]) -> Text {
  var text = relay_header(legs)
  for team in teams {
    text.add("team Sharks\n")
    for leg, times in team.split(',').list() { text.add("swimmer {teammates[leg]}: {times}\n") }
  }

  text
}

pub fn relay(legs: Int, teams: [Str]) -> Race { Race(sheet.parse(relay_sheet(legs, teams))) }

// The swim of a team that races alone.
pub fn relay_lane(team: Str) -> Lane { relay(team.split(',').count(), [team]).all_swims()[0] }

// A generated length, which takes from a hundredth to two minutes.
pub type LapTime = Int where 1 <= it <= 12_000
pub data Lap { duration: LapTime, is_missed: Bool }
pub type Laps = List<Lap> where it.any(lap => not lap.is_missed)

pub fn readings(laps: [Lap]) -> List<Time?> {
  var times = List<Time?>(), clock = 0
  for lap in laps {
    clock += lap.duration
    times.push(if lap.is_missed { none } else { clock })
  }

  times
}

// A generated sheet for any kind of event. Its times are in order, though seldom believable.
pub data Meet {
  pool: Pool,
  style: Style,
  legs: LegCount,
  leg_size: LegSize,
  teams: Teams,
  record: Team?,
}

// `bad_length` picks the length in which a DQ or a DNF happened.
pub data Team {
  laps: [Lap; 12],
  takeovers: [Offset?; 4],
  is_untimed: Bool,
  code: Code?,
  bad_length: u8,
}

// Somebody has a recorded time, whatever the event is.
pub type Teams = List<Team>
  where 1 <= it.size <= 6, it.any(team => not team.is_untimed and team.code is none | some(:dq))

pub type LegCount = Int where 1 <= it <= 4
pub type LegSize = Int where 1 <= it <= 3
pub type Offset = Int where -100 <= it <= 3000

pub fn Meet.event(self) -> Event {
  legs = if @style is :medley and @legs > 1 { 4 } else { @legs }
  parts = if @style is :medley { 4 } else { legs }
  Event { pool: @pool, lengths: parts * @leg_size, legs, style: @style }
}

pub fn Team.takeover(self, leg: Int) -> Takeover? {
  if leg == 0 { return none }
  offset = try @takeovers[leg]
  if offset < 0 { :before_touch(-offset) } else { :after_touch(offset) }
}

// The leg whose line has the team's code.
pub fn Team.bad_leg(self, event: Event) -> Int {
  if @code == :dns {
    0
  } else {
    Int(@bad_length) % event.lengths / (event.lengths / event.legs)
  }
}

pub fn Team.legs(self, event: Event) -> Int {
  if @code is none | some(:dq) { event.legs } else { @bad_leg(event) + 1 }
}

pub fn Team.is_timed(self, event: Event) -> Bool { @times(event).any(time => time is not none) }

// Just the walls that were reached.
pub fn Team.times(self, event: Event) -> List<Time?> {
  match @code {
    none | some(:dq) => @whole_swim(event)
    some(:dnf) => @whole_swim(event)[..Int(@bad_length) % event.lengths]
    some(:dns) => []
  }
}

// The finish is always recorded for a record, or if a timed team missed every other wall.
pub fn Team.whole_swim(self, event: Event, is_record: Bool = false) -> List<Time?> {
  if @is_untimed and not is_record { return List.filled(event.lengths, none) }

  var laps = copy @laps[..event.lengths]
  for leg in 1..event.legs {
    if @takeover(leg) is some(:after_touch(delay)) {
      edit lap = laps[leg * event.lengths / event.legs]
      lap.duration = max(lap.duration, delay + 1)
    }
  }

  if is_record or laps.all(lap => lap.is_missed) { laps[event.lengths - 1].is_missed = false }
  readings(laps)
}

fn hundredths(count: Int) -> Text { "{count / 100}.{(count % 100).zero_pad(2)}" }

fn written(times: [Time?]) -> Text {
  times.map(time => if time is some(recorded) { hundredths(recorded) } else { "?" }).join(" ")
}

pub fn Meet.text(self) -> Text {
  event = @event()
  var lines: List<Text> = [
    "pool {hundredths(@pool.size)}{@pool.unit.symbol}",
    "lengths {event.lengths}",
    "legs {event.legs}",
    "stroke {if @style is :single(stroke) { stroke.name } else { "medley" }}",
  ]
  for index, team in @teams {
    if event.is_relay() { lines.push("team Lane{index}") }
    times = team.times(event)
    size = event.lengths / event.legs
    for leg in 0..team.legs(event) {
      takeover: Text = match team.takeover(leg) {
        some(:after_touch(delay)) => "+{hundredths(delay)}"
        some(:before_touch(lead)) => "-{hundredths(lead)}"
        none => ""
      }

      walls = written(times[leg * size..].first_items(size))
      word = if leg == team.bad_leg(event) and team.code is some(code) { code.name } else { "" }
      lines.push("swimmer Lane{index}: {takeover} {walls} {word}")
    }
  }

  if @record is some(team) {
    lines.push("record Ida: {written(team.whole_swim(event, true))}")
  }

  lines.join("\n")
}

pub fn Meet.race(self) -> Race { Race(sheet.parse(@text())) }

// Codes leave a generated meet few finishers, so tests of the result also try it without them.
pub fn Meet.without_codes(self) -> Meet {
  Meet { ..self, teams: @teams.map(team => Team { ..team, code: none }) }
}
