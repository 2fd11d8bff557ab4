// Builds the values that several modules' tests need.
import ./entry { Entry, Leg }
import ./event { Count, Event, Pool }
import ./race { Race }
import ./sheet
import ./stopwatch { Time }

pub fn swimmer(times: [Time?]) -> Entry {
  Entry { name: "Ada", heat: "", legs: [Leg { swimmer: "Ada", line: 3 }], times }
}

pub fn freestyle(lengths: Count) -> Event {
  Event { pool: Pool { size: 2500, unit: :meter }, lengths }
}

pub fn fifty(lines: Str) -> Race { Race(sheet.parse("pool 25m\nlengths 2\n{lines}")) }

// A generated length, which takes from a hundredth to two minutes.
pub type LapTime = Int where 1 <= it <= 12_000
pub data Lap { duration: LapTime, is_missed: Bool }
pub type Laps = List<Lap> where it.any(lap => not lap.is_missed)

pub fn readings(laps: [Lap]) -> List<Time?> {
  var times = List<Time?>(), clock = 0
  for lap in laps {
    clock += lap.duration
    times.push(if lap.is_missed { none } else { clock })
  }

  times
}
