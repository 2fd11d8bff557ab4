// Builds the values that several modules' tests need.
import ./entry { Entry, Leg, Takeover }
import ./event { Count, Event, Pool, Style }
import ./race { Race }
import ./sheet
import ./stopwatch { Time }

pub fn swimmer(times: [Time?]) -> Entry {
  Entry { name: "Ada", line: 3, heat: "", legs: [Leg { swimmer: "Ada", line: 3 }], times }
}

pub fn freestyle(lengths: Count) -> Event {
  Event { pool: Pool { size: 2500, unit: :meter }, lengths }
}

pub fn fifty(lines: Str) -> Race { Race(sheet.parse("pool 25m\nlengths 2\n{lines}")) }

// A generated length, which takes from a hundredth to two minutes.
pub type LapTime = Int where 1 <= it <= 12_000
pub data Lap { duration: LapTime, is_missed: Bool }
pub type Laps = List<Lap> where it.any(lap => not lap.is_missed)

pub fn readings(laps: [Lap]) -> List<Time?> {
  var times = List<Time?>(), clock = 0
  for lap in laps {
    clock += lap.duration
    times.push(if lap.is_missed { none } else { clock })
  }

  times
}

// A generated sheet for any kind of event. Its times are in order, though seldom believable.
pub data Meet {
  pool: Pool,
  style: Style,
  legs: LegCount,
  leg_size: LegSize,
  teams: Teams,
  record: Team?,
}

pub data Team { laps: [Lap; 12], takeovers: [Offset?; 4], is_untimed: Bool }
pub type Teams = List<Team> where 1 <= it.size <= 6, it.any(team => not team.is_untimed)
pub type LegCount = Int where 1 <= it <= 4
pub type LegSize = Int where 1 <= it <= 3
pub type Offset = Int where -100 <= it <= 3000

pub fn Meet.event(self) -> Event {
  legs = if @style is :medley and @legs > 1 { 4 } else { @legs }
  parts = if @style is :medley { 4 } else { legs }
  Event { pool: @pool, lengths: parts * @leg_size, legs, style: @style }
}

pub fn Team.takeover(self, leg: Int) -> Takeover? {
  if leg == 0 { return none }
  offset = try @takeovers[leg]
  if offset < 0 { :before_touch(-offset) } else { :after_touch(offset) }
}

// The finish is always recorded for a record, or if a timed team missed every other wall.
pub fn Team.times(self, event: Event, is_record: Bool = false) -> List<Time?> {
  if @is_untimed and not is_record { return List.filled(event.lengths, none) }

  var laps = copy @laps[..event.lengths]
  for leg in 1..event.legs {
    if @takeover(leg) is some(:after_touch(delay)) {
      edit lap = laps[leg * event.lengths / event.legs]
      lap.duration = max(lap.duration, delay + 1)
    }
  }

  if is_record or laps.all(lap => lap.is_missed) { laps[event.lengths - 1].is_missed = false }
  readings(laps)
}

fn hundredths(count: Int) -> Text { "{count / 100}.{(count % 100).zero_pad(2)}" }

fn written(times: [Time?]) -> Text {
  times.map(time => if time is some(recorded) { hundredths(recorded) } else { "?" }).join(" ")
}

pub fn Meet.text(self) -> Text {
  event = @event()
  var lines: List<Text> = [
    "pool {hundredths(@pool.size)}{@pool.unit.symbol}",
    "lengths {event.lengths}",
    "legs {event.legs}",
    "stroke {if @style is :single(stroke) { stroke.name } else { "medley" }}",
  ]
  for lane, team in @teams {
    if event.is_relay() { lines.push("team Lane{lane}") }
    times = team.times(event)
    size = event.lengths / event.legs
    for leg in 0..event.legs {
      takeover: Text = match team.takeover(leg) {
        some(:after_touch(delay)) => "+{hundredths(delay)}"
        some(:before_touch(lead)) => "-{hundredths(lead)}"
        none => ""
      }

      lines.push("swimmer Lane{lane}: {takeover} {written(times[leg * size..(leg + 1) * size])}")
    }
  }

  if @record is some(team) { lines.push("record Ida: {written(team.times(event, true))}") }
  lines.join("\n")
}

pub fn Meet.race(self) -> Race { Race(sheet.parse(@text())) }
