import ./player { Display, Tenths, Track }
import ./samples { Meet, fifty }

test "rows start in lane order, and end in the order of the result" {
  rows = follow(fifty("swimmer Ada: 12 ?\nswimmer Bo: 14 32\nswimmer Cy: 15 31"))
  expect rows.map(row => row.moves[0].value) == [top_of(0), top_of(1), top_of(2)]
  expect rows.map(row => row.moves.last()?.value) == [top_of(2), top_of(1), top_of(0)]
}

test "an untimed entry's row starts below the others" {
  rows = follow(fifty("swimmer Ada: ? ?\nswimmer Bo: 12 ?\nswimmer Cy: 15 31"))
  expect rows.map(row => row.moves[0].value) == [top_of(2), top_of(0), top_of(1)]
  expect rows.map(row => row.moves.last()?.value) == [top_of(1), top_of(2), top_of(0)]
}

test "a slide ends before the next begins" {
  moves = [0, 100, 110].map(time => Keyframe { time, value: F64(time) })
  expect slides(moves, 30).map(key => key.time) == [0, 100, 110, 110, 140]
}

test "the board's SVG shows each lane's own standing and latest time" (meet: Meet, tenths: Tenths) {
  // Short lengths keep the number of updates small.
  var sprint = each(meet, meet.without_codes())
  for edit team in sprint.teams {
    for edit lap in team.laps { lap.duration = lap.duration % 100 + 1 }
  }

  race = sprint.race()
  speed = F64(tenths) / 10.0
  end = race.last_touch()
  svg = render(race, Playback { finish: end, speed }).xml()
  rows = svg.split_text("<g transform=").list()[1..]
  displays = rows.map(row => Display(row, speed))
  for time in standings.moments(race) {
    for standing in standings.at(race, time) {
      shown = displays[standing.index].at(time).join("")
      lane = race.lanes[standing.index] else {
        expect shown == "–"
        continue
      }

      var expected = standing.status.place_label()
      if lane.splits.find_last_where(split => split.time <= time) is some(wall) {
        expected += race.event.wall_name(wall) + lane.label(wall)
      }

      expected += standing.status.gap_label()
      if time >= lane.last_split().time { expected += race.remark(standing.index) }
      expect shown == expected
    }
  }

  a_second_later = end + 10 * tenths
  for position, standing in standings.at(race, end) {
    expect rows[standing.index].contains(">Lane{standing.index}<")
    expect Track(rows[standing.index], speed).at(a_second_later, axis: 1) == top_of(position)
  }
}
