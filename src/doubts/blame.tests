import ../doubts { doubted_in_relay, doubted_walls, find, messages }
import ../samples { freestyle, swimmer }
import ../stopwatch
import ../swims { LongSwim, Typo, recorded }

test "one mistyped wall is blamed, and its neighbors aren't" {
  expect messages([1400, 3600, 4600, 6200])
    == ["36.00 at 50 m looks too late for the walls on either side"]
  expect messages([1400, 3000, 4100, 6200, 7800])
    == ["41.00 at 75 m looks too early for the walls on either side"]
}

test "a quick length before a mistyped wall doesn't draw the blame" {
  expect messages([1430, 3030, 4410, 6400, 7610, 9210, 10_810])
    == ["1:04.00 at 100 m looks too late for the walls on either side"]
}

test "a wrong change is said to be late or early" {
  relay = Event { ..freestyle(4), legs: 2 }
  expect find(relay, swimmer([1450, 4100, 4550, 6200])).map(doubt => doubt.message)
    == ["41.00 at 50 m looks too late for the walls on either side"]
  expect find(relay, swimmer([1450, 2100, 4550, 6200])).map(doubt => doubt.message)
    == ["21.00 at 50 m looks too early for the walls on either side"]
}

test "a wrong change is found when only one side of it is odd" {
  expect doubted_in_relay([1450, 3100, 4550, each(5900, 6470), 7650, 9300, 10_750, 12_400]) == [3]
  expect doubted_in_relay([1450, 3100, none, 7200, 7650, 9300, 10_750, 12_400]) == [3]
  expect doubted_in_relay([1450, 3100, 4550, 7200, none, 9300, 10_750, 12_400]) == [3]
}

test "a wrong change is found when a slower teammate's first wall was missed" {
  // 18.87 should be 28.87. No time at 25 m would make 50 m in 18.87 believable.
  expect doubted_in_relay([1372, 1887, none, 6199, 7508, 8934, 10_498, 12_168]) == [1]
}

test "a wrong change is found when its other side happens to match the other strokes" {
  times: List<stopwatch.Time?> = [1892, 3969, 5664, 6366, none, 11_226, 13_146, 15_066]
  expect find(Event { ..freestyle(8), style: :medley }, swimmer(times)).map(doubt => doubt.message)
    == ["1:03.66 at 100 m looks too early for the walls on either side"]
}

test "a wrong change is found when a missed wall and a slow dive hide half of its error" {
  medley = Event { ..freestyle(12), legs: 4, style: :medley }
  first_half: List<stopwatch.Time?> = [1559, 3254, 4949, 7400, none, 13_302]
  expect doubted_walls(medley, first_half + [13_918, 15_538, 17_158, 18_538, 20_038, 21_538]) == [5]
}

test "a wrong change is found between two swimmers who fade" {
  expect doubted_in_relay([1450, 3100, 4500, 6900, 7700, 9500, 10_950, 12_600]) == [3]
}

test "a wrong change is found beside a slower swimmer, when each swims one length" {
  expect doubted_in_relay([1550, 3600, 4550, 6700]) == [2]
}

test "a slower teammate doesn't move the blame from the middle of a leg to a change" {
  medley = Event { ..freestyle(8), legs: 4, style: :medley }
  expect doubted_walls(medley, [1559, none, 5567, 8131, 9081, 11_241, 12_648, 14_178]) == [4]
  expect doubted_in_relay([1450, 3100, 5150, 6200, each(8120, none), 10_300, 11_750, 13_400]) == [2]
}

test "one odd length isn't put down to the walls at both of its ends" {
  times: List<stopwatch.Time?> = [
    1490,
    3110,
    4730,
    6425,
    8685,
    9815,
    12_253,
    none,
    none,
    18_629,
    20_129,
    21_629,
  ]
  expect doubted_walls(Event { ..freestyle(12), style: :medley }, times) == [4]
}

test "a wrong change is found when the change before it was missed" {
  expect doubted_in_relay([2064, 4353, 5827, none, 8920, 9762, 12_227, 13_920]) == [5]
}

test "a slow swimmer beside a missed change gets no good time blamed along with a wrong change" {
  // 19.66 should be 29.66, and 1:10.77 should be 1:20.77.
  expect doubted_in_relay([1410, 1966, 5029, none, 8923, 10_650, 12_166, 13_828]) == [1]
  expect doubted_in_relay([1593, 3332, 5520, 7077, 10_086, none, 14_044, 15_673]) == [3]
}

test "a wrong change is found after two missed ones" {
  expect doubted_in_relay([1863, none, 5806, none, 9271, 12_472, 12_643, 14_678]) == [5]
}

test "a wrong change hides no other mistake" {
  expect doubted_in_relay([1450, 4100, 4550, 6200, 7650, 8300, 10_750, 12_400]) == [1, 5]
  expect doubted_in_relay([2050, 3100, 4550, 7200, 7650, 9300, 10_750, 12_400]) == [0, 3]
}

test "a change isn't blamed if correcting it would leave the swim unbelievable" {
  expect doubted_in_relay([1450, 3100, 5550, 6200, 8650, 9300, 10_750, 12_400]) == [2, 4]
}

test "when the finish or the time before it could be wrong, each message names both" {
  expect messages([1450, 2400]) == [
    "14.50 at 25 m doesn't fit with 24.00 at 50 m, and either could be wrong",
    "24.00 at 50 m doesn't fit with 14.50 at 25 m, and either could be wrong",
  ]
}

test "a wrong last change clears the finish" {
  expect doubted_in_relay([1450, 3100, 4550, 6200, none, 10_300, 10_750, 12_400]) == [5]
  expect doubted_in_relay([1450, 3100, 4550, 6200, 7650, each(8300, 9570, 10_300), 10_750, 12_400])
    == [5]
}

test "a teammate who fades or is slower doesn't clear the finish" {
  expect doubted_in_relay([1450, 3100, 4550, 6200, 7650, 9550, 11_000, 13_150]) == [6, 7]
  expect doubted_in_relay([1450, 3100, 4550, 6200, none, 10_300, 11_750, 14_400]) == [6, 7]
}

test "a late finish isn't put down to the change because it makes its swimmer look slow" {
  medley = Event { ..freestyle(8), legs: 4, style: :medley }
  expect doubted_walls(medley, [none, none, 5006, none, none, 10_021, 11_856, 14_648]) == [6, 7]
}

test "an earlier wrong change doesn't clear the finish" {
  expect doubted_in_relay([1450, 3100, 4550, 7200, 7650, 9300, 10_750, each(11_400, 13_400)])
    == [3, 6, 7]
}

test "a length after a missed change doesn't show which of the last two times is wrong" {
  expect doubted_in_relay([1450, 3100, 4550, 6200, 7650, none, 10_750, 11_400]) == [6, 7]
  expect doubted_walls(Event { ..freestyle(4), legs: 2 }, [1364, none, 5021, 6272]) == [2, 3]

  relay = Event { ..freestyle(6), legs: 2 }
  expect doubted_walls(relay, [1450, 3100, none, 6200, 7850, 8900]) == [4, 5]
  expect doubted_walls(relay, [1450, 3100, none, 6800, 7850, 9500]) == [3, 5]
}

test "only other teammates can single out a finish that's its swimmer's one time" {
  expect doubted_in_relay([1450, 2900, 4350, 7000]) == [3]
  expect doubted_walls(Event { ..freestyle(2), legs: 2 }, [1450, 4100]) == [0, 1]
}

test "a slow but believable length before a mistyped finish doesn't clear it" {
  // The finishes should be 1:04.50 and 1:06.50.
  expect doubted_in_relay([1450, 2900, 4800, 5450]) == [2, 3]
  expect doubted_walls(freestyle(4), [1400, 3000, 4850, 6050]) == [2, 3]
}

test "a swimmer's even lengths single out the time before the finish" {
  expect doubted_walls(freestyle(4), [1400, 3000, 4870, 6200]) == [2]
}

test "two times before a missed finish aren't both blamed" {
  expect doubted_walls(freestyle(3), [2050, 3100, none]) == [0]
}

test "any one mistyped time before the last part is blamed alone" (swim: LongSwim, typo: Typo) {
  for wall in 0..3 * swim.part_size {
    var times = swim.times(wall - 2, wall + 2)
    typo.apply(edit times[wall], swim.duration(wall), swim.duration(wall + 1))
    expect doubted_walls(swim.event(), times) == [wall]
  }
}

test "a wrong change that sets two parts far apart is found beside a missed wall" (swim: LongSwim) {
  finish = 4 * swim.part_size - 1
  for change in swim.part_size - 1..finish by swim.part_size {
    for (missed, beyond, timed_length) in [
      (change - 1, change - 2, change + 1),
      (change + 1, change + 2, change),
    ] {
      var times = swim.times(0, finish)
      times[missed] = none
      right = recorded(times[change])
      previous = times[..change].filter_map(time => time).last() else 0
      next = times[change + 1..].filter_map(time => time)[0]
      for wrong in previous + 2..next - 1 by 100 {
        times[change] = wrong

        // Beyond this, no time in the middle of either part could make the swim believable.
        if swim.imbalance(times, change) < 1.8 { continue }
        doubted = doubted_walls(swim.event(), times)

        // If the timed length beside the change stays believable, the time beyond the missed wall
        // explains the sheet just as well, or the other parts' paces make nothing look odd.
        is_small = 3 * (wrong - right).abs() < swim.duration(timed_length)
        expect doubted == [change] or (is_small and doubted.all(wall => wall == beyond))
      }
    }
  }
}

test "a mistyped change is blamed alone, whichever other changes were missed" (swim: LongSwim) {
  finish = 4 * swim.part_size - 1
  changes = [1, 2, 3].map(parts => parts * swim.part_size - 1)
  longest = List.filled_by(finish + 1, length => swim.duration(length)).sorted()[finish]
  for change in changes {
    others = changes.filter(other => other != change)
    for missed in [others[..1], others[1..], others[..]] {
      var times = swim.times(0, finish)
      for wall in missed { times[wall] = none }

      // In a part with just one timed length, more can pass for a slower or faster swimmer.
      obvious = if swim.part_size == 2 { longest * (2 + missed.size) / 5 } else { longest / 3 }
      right = recorded(times[change])
      for wrong in recorded(times[change - 1]) + 1..recorded(times[change + 1]) by 100 {
        times[change] = wrong
        doubted = doubted_walls(swim.event(), times)

        // A small mistake may show on just one side, where another time explains it as well.
        // Between two missed changes, that time may be the finish.
        is_small = (wrong - right).abs() < obvious
        is_one_sided = doubted.all(wall => wall < change) or doubted.all(wall => wall > change)
        could_be_finish = missed == [1, 5] and doubted.has(finish)
        expect doubted == [change] or (is_small and (is_one_sided or could_be_finish))
      }
    }
  }
}

test "a mistyped finish is marked, unless the last change explains it" (
  swim: LongSwim,
  typo: Typo,
) {
  finish = 4 * swim.part_size - 1
  var times = swim.times(finish - 2, finish)
  typo.apply(edit times[finish], swim.duration(finish), swim.duration(finish))
  doubted = doubted_walls(swim.event(), times)

  // README.md's exception. With too few times to show that the third part was swum evenly, being
  // slower or faster by just the typo's amount is the same sheet as a wrong last change.
  could_be_change = swim.part_size == 2 and (times[3] is none or times[4] is none)
  expect doubted.has(finish) or (could_be_change and doubted == [5])
}

test "if the last part has two times and either is wrong, both are marked" (
  swim: LongSwim,
  typo: Typo,
) {
  change = 3 * swim.part_size - 1
  finish = change + swim.part_size
  for other in change + 1..finish {
    var right = swim.times(change - 2, finish), before = 0, after = 0
    for wall in change + 1..=finish {
      if wall <= other { before += swim.duration(wall) } else { after += swim.duration(wall) }
      if wall != other and wall != finish { right[wall] = none }
    }

    for wrong in [other, finish] {
      var times = copy right
      shorter = if wrong == finish { after } else { min(before, after) }
      typo.apply(edit times[wrong], shorter, shorter)
      expect doubted_walls(swim.event(), times) == [other, finish]
    }
  }
}
