import ./printout
import ./report
import ./samples { Lap, Meet, fifty, freestyle, readings, swimmer }
import ./sheet { Sheet }

fn board(race: Race, time: Time) -> List<Text> {
  at(race, time)
    .map(row => "{row.status.place_label()} {race.entries[row.index].name}{row.status.gap_label()}")
}

test "the lead changes, and a gap at a wall is the difference of the splits" {
  race = fifty("swimmer Ada: 14 32\nswimmer Bo: 15.5 31.25")
  expect board(race, 1550) == ["1 Ada", "2 Bo+1.5"]
  expect at(race, 3100)[0].index == 1
  expect board(race, 3200) == ["1 Bo", "2 Ada+0.75"]
}

test "swimmers who are level share a place" {
  race = fifty("swimmer Cy: 15 31\nswimmer Ada: 14 30\nswimmer Bo: 14 30")
  expect board(race, 1500) == ["1 Ada", "1 Bo", "3 Cy+1.0"]
}

test "a leader whose finish was missed is marked, and then drops out" {
  race = fifty("swimmer Ada: 12.5 ?\nswimmer Bo: 15 31")
  expect board(race, 1250)[0] == "1 Ada"
  expect board(race, 1500) == ["~1 Ada", "2 Bo+2.5"]
  expect board(race, 2000)[1].starts_with("2 Bo~+")
  expect board(race, each(2650, 3100)) == ["1 Bo", "– Ada"]
}

test "updates come each tenth and at each touch" {
  expect moments(fifty("swimmer Ada: 0.15 0.33")) == [0, 10, 15, 20, 30, 33]
  expect moments(fifty("swimmer Ada: ? 23:59:59.99")).size <= most_ticks + 2
}

type ThreeLaps = [Lap; 3] where it.any(lap => not lap.is_missed)
type Field = List<ThreeLaps> where it.size > 0

test "the last standings follow from the recorded finishes alone" (field: Field, midway: u16) {
  entries = field.map(laps => swimmer(readings(laps)))
  race = Race(Sheet { title: none, event: freestyle(3), entries, record: none })
  expect at(race, midway).map(row => row.index).sorted()
    == List.filled_by(field.size, index => index)

  recorded = entries.filter_map(entry => entry.times[2]).sorted()
  for row in at(race, race.last_touch()) {
    expected: Status = match entries[row.index].times[2] {
      some(time) => :placed(Outcome {
        place: 1 + (recorded.find(time) else panic("it's there")),
        behind: time - recorded[0],
      })
      none => :unplaced
    }

    expect row.status == expected
  }
}

test "the final board is in the order of the printed result" (meet: Meet) {
  race = each(meet, meet.without_codes()).race()
  expect at(race, race.last_touch()).map(row => race.entries[row.index].name)
    == printout.words(report.render(race)).map(row => row[1])
}

test "a DQ leads until its last touch, and then counts in nobody's place or gap" {
  race = fifty("swimmer Ada: 12 26 DQ\nswimmer Bo: 15 31\nswimmer Cy: 26 52\nswimmer Di: ? ?")
  expect board(race, 1500)[..2] == ["1 Ada", "2 Bo+3.0"]
  expect board(race, 2599)[0] == "1 Ada"
  expect board(race, 2600) == ["1 Bo", "2 Cy+11.0", "– Di", "– Ada"]
}

test "a DNF is in the standings until its last touch, and a DNS never is" {
  race = fifty("swimmer Di: DNS\nswimmer Ada: 12 DNF\nswimmer Bo: 15 31\nswimmer Cy: 40 DNF")
  expect board(race, 0) == ["1 Ada", "1 Bo", "1 Cy", "– Di"]
  expect board(race, 1199)[0] == "1 Ada"
  expect at(race, 1200).map(row => row.status.place_label()) == ["1", "2", "–", "–"]
  expect board(race, 3999) == ["1 Bo", "2 Cy+24.9", "– Ada", "– Di"]
  expect board(race, 4000) == ["1 Bo", "– Ada", "– Cy", "– Di"]
}
