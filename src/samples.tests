// Builds the values that several modules' tests need.
import ./entry { Entry, Leg }
import ./stopwatch { Time }

pub fn swimmer(times: [Time?]) -> Entry {
  Entry { name: "Ada", heat: "", legs: [Leg { swimmer: "Ada", line: 3 }], times }
}
