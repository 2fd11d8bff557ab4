import ../doubts { doubted_in_relay, doubted_walls }
import ../event { Pool }
import ../samples { freestyle, swimmer }
import ../stopwatch
import ../swims { PartSize, ShortSwim, Slowness, recorded }

test "the legs beside a change may be exactly 1.2 times slower and faster than the rest" {
  for unit in 40..200 {
    (usual, slow, fast) = (30 * unit, 36 * unit, 25 * unit)
    for (a, b, is_doubted) in [
      (slow, fast - 1, false),
      (slow + 1, fast, false),
      (slow + 1, fast - 1, true),
    ] {
      doubted = doubted_in_relay([usual, usual + a, usual + a + b, 2 * usual + a + b])
      expect if is_doubted { doubted == [1] } else { doubted.is_empty() }
    }
  }
}

test "uneven legs are only doubted in a team that's timed at just each change and the finish" {
  expect doubted_in_relay([none, 3100, none, 7200, none, 9300, none, 12_400]) == [3]
  expect doubted_in_relay([1450, 3100, none, 7200, none, 9300, none, 12_400]).is_empty()

  five = Event { ..freestyle(5), legs: 5 }
  expect doubted_walls(five, [1550, 3600, 4650, 6200, 7750]) == [1]
  expect doubted_walls(five, [1550, 3600, 4650, none, 7750]).is_empty()
  expect doubted_walls(five, [1550, 3600, 4650, 6200, none]).is_empty()

  expect doubted_walls(Event { ..freestyle(2), legs: 2 }, [1900, 3100]).is_empty()
  expect doubted_walls(Event { ..freestyle(4), style: :medley }, [1550, 3800, 5400, 7000])
    .is_empty()
}

test "a DNF's uneven legs are doubted if it has three" {
  relay = Event { ..freestyle(4), legs: 4 }
  expect doubts.find(relay, swimmer([1550, 2600, 4650])).map(doubt => doubt.message)
    == ["26.00 at 50 m looks too early for the legs on either side"]
  expect doubted_walls(relay, [1900, 3100]).is_empty()
}

// A relay team whose swimmers each have one time, at the end of their leg.
type Squad { is_long_course: Bool, is_medley: Bool, leg_size: PartSize, swimmers: Swimmers }
type Swimmers = List<Slowness> where 3 <= it.size <= 6

fn Squad.event(self) -> Event {
  Event {
    pool: Pool { size: if @is_long_course { 5000 } else { 2500 }, unit: :meter },
    lengths: @swimmers.size * @leg_size,
    legs: @swimmers.size,
    style: if @is_medley and @swimmers.size == 4 { :medley } else { :single(:freestyle) },
  }
}

// How many freestyle lengths a leg is worth. A dive gains 3 m, and a backstroke start 1.5 m.
fn worth(event: Event, leg: Int) -> F64 {
  size = event.lengths / event.legs
  stroke = event.stroke_of(leg * size)
  gain = if stroke is :backstroke { 1.5 } else { 3.0 }
  stroke.slowness * (F64(size) - gain / (event.pool.meters() + gain))
}

fn Squad.times(self) -> List<stopwatch.Time?> {
  event = @event()
  var times = List<stopwatch.Time?>(), clock = 0
  for leg, slowness in @swimmers {
    hundredths = 0.6 * F64(slowness) * event.pool.meters() * worth(event, leg)
    clock += hundredths.to_int() else panic("it's a few minutes at most")
    times.grow_by(@leg_size - 1, none)
    times.push(clock)
  }

  times
}

// A slow model of the rule for such a team, which gives the changes that it found.
fn uneven_changes_by_hand(event: Event, times: [stopwatch.Time?]) -> List<Int> {
  var paces = List<F64>(), previous = 0, changes = List<Int>()
  for leg, time in times.filter_map(time => time) {
    paces.push(F64(time - previous) / worth(event, leg))
    previous = time
  }

  for leg in 0..paces.size - 1 {
    remaining = paces[..leg] + paces[leg + 2..]
    average = remaining.sum() / F64(remaining.size)
    (a, b) = (paces[leg], paces[leg + 1])
    if min(max(a, b) / average, average / min(a, b)) > 1.200_000_001 {
      changes.push(event.last_wall_of(leg))
    }
  }

  changes
}

test "with one time to a swimmer, a change between a slow leg and a fast one is doubted" (
  squad: Squad,
) {
  event = squad.event()
  for leg in 0..event.legs - 1 {
    for slip in -1200..=1200 by 100 {
      var times = squad.times()
      times[event.last_wall_of(leg)] =
        recorded(times[event.last_wall_of(leg)]) + slip * squad.leg_size
      found = doubts.find(event, swimmer(times))
      by_legs = found.filter(doubt => doubt.message.ends_with("the legs on either side"))
      if by_legs.size < found.size {
        expect by_legs.is_empty()
      } else {
        expect found.map(doubt => doubt.length) == uneven_changes_by_hand(event, times)
      }
    }
  }
}

test "with one length to a part, a wrong finish is marked if anything is" (swim: ShortSwim) {
  var times = swim.times(2, 3)
  change = recorded(times[2])
  for duration in 1..3 * swim.duration(3) by 50 {
    times[3] = change + duration
    doubted = doubted_walls(swim.event(), times)

    // If a leg is far from the team's pace too, this is the same sheet as a wrong change.
    is_covered = swim.kind is not :medley and not times.has(none)
    expect doubted.is_empty()
      or doubted.has(3)
      or (is_covered and doubted == uneven_changes_by_hand(swim.event(), times))
  }
}
