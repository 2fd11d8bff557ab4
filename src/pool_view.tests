import ./player { Display, Tenths, Track }
import ./samples { Laps, Meet, fifty, freestyle, readings }

test "the drawn path only heads for the next wall, and is there at the recorded time" (laps: Laps) {
  times = readings(laps)
  keys = path(Lane(freestyle(laps.size), samples.swimmer(times)))
  for length, reading in times {
    own = keys[4 * length..4 * length + 4]
    (direction, wall) = if length % 2 == 0 { (1.0, right_wall) } else { (-1.0, left_wall) }
    for at in 1..4 {
      expect (own[at].value - own[at - 1].value) * direction >= 0.0
    }

    expect own[3].value + direction * F64(reach) == F64(wall)
    if reading is some(recorded) { expect own[3].time == recorded }
  }
}

// Plays the pool's SVG, and expects each swimmer and the record's line to follow the fitted motion.
fn expect_true_motion(race: Race, speed: F64) {
  swims = race.all_swims()
  finish = swims.map(lane => lane.last_split().time).max() else panic("somebody swims")
  svg = render(race, Playback { finish, speed }).xml()
  movers = svg.split_text("<g transform='translate({left_wall + reach} 0)'>").list()[1..]
  expect movers.size == swims.size

  room = F64(span - 2 * reach)
  for index, lane in swims {
    track = Track(movers[index], speed)
    for length, crossing in lane.crossings {
      touch = lane.entry.times[length] else lane.splits[length].time
      expect to_go(track, length, touch) == 0.0 < to_go(track, length, touch - 1)

      start = lane.splits.get(length - 1)?.time else 0
      var previous = room
      for step in 0..=40 {
        time = start + (touch - start) * step / 40
        left = to_go(track, length, time)
        expect left <= previous
        expect (left - room * F64(whole - crossing.progress(time)) / F64(whole)).abs() < 0.1
        previous = left
      }
    }

    // From then on, they rest at the last wall that they reached.
    for time in [lane.last_split().time + 1, (lane.last_split().time + finish) / 2, finish + 1] {
      expect to_go(track, lane.entry.times.size - 1, time) == 0.0
    }
  }
}

// In pixels, from the fingertips to the wall that ends a length.
fn to_go(track: Track, length: Int, time: Int) -> F64 {
  x = track.at(time, axis: 0)
  if length % 2 == 0 { F64(right_wall - reach) - x } else { x - F64(left_wall + reach) }
}

test "the SVG plays any race as it was fitted, at any speed" (meet: Meet, speed: Tenths) {
  expect_true_motion(meet.race(), F64(speed) / 10.0)
}

test "the SVG keeps the hundredths of the longest race" {
  expect_true_motion(
    fifty("swimmer Ada: 11:11:11.11 23:59:59.99\nswimmer Bo: 0.01 0.02"),
    each(0.1, 0.7, 100.0),
  )
}

test "each time appears beside the pool at its touch, with its mark" (meet: Meet, tenths: Tenths) {
  speed = F64(tenths) / 10.0
  for lane in meet.race().all_swims() {
    display =
      Display(wall_times(lane, Playback { finish: lane.last_split().time, speed }).xml(), speed)
    var shown = List<Text>()
    for wall, split in lane.splits {
      expect display.at(split.time - 1) == shown
      shown = [lane.label(wall)]
      expect display.at(split.time) == shown
    }
  }
}

test "the record's line has a ~ just while it heads for a missed wall" (laps: Laps) {
  record = Lane(freestyle(laps.size), samples.swimmer(readings(laps)))
  playback = Playback { finish: record.last_split().time, speed: 1.0 }
  display = Display(record_line(record, lane_height, playback).xml(), 1.0)
  var start = 0
  for wall, split in record.splits {
    for time in [start, split.time - 1] {
      expect display.at(time).join("") == if laps[wall].is_missed { "~RECORD" } else { "RECORD" }
    }

    start = split.time
  }
}

test "a lane shows its word from the last touch, even an estimated one" {
  race = fifty("swimmer Ada: 12.5 ? DQ late\nswimmer Bo: 14 DNF")
  display = Display(render(race, Playback { finish: 2650, speed: 1.0 }).xml(), 1.0)
  expect [1399, 1400, 2649, 2650].map(
    time => display.at(time).filter(text => text.starts_with("D")).join(" ")
  ) == ["", "DNF", "DNF", "DQ DNF"]
}
