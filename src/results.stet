// Decides places and gaps. The result comes from entries alone, so no estimate can reach it.
import ./entry { Entry }
import ./stopwatch { Time }

// `behind` is the gap to the winner.
pub data Outcome { place: Int, behind: Time }

pub fn Outcome.gap_label(self) -> Text {
  if @behind == 0 { "" } else { "+{stopwatch.format(@behind)}" }
}

// A recorded finish has its place, and is `behind` the fastest recorded finish by just that much.
pub spec fn is_earned(outcome: Outcome?, field: [Entry], entrant: Entry) -> Bool {
  time = entrant.counted_finish() else return outcome is none
  outcome is some(own)
    and own.place
      == 1 + field.count(rival => rival.counted_finish() is some(theirs) and theirs < time)
    and (any rival in field {
      rival.counted_finish() is some(best) and best == time - own.behind
    })
    and every rival in field {
      if rival.counted_finish() is some(theirs) { theirs >= time - own.behind }
    }
}

// How an outcome reads wherever it's shown. Only a winner has no gap.
pub spec fn Outcome.is_shown_as(self, place: Str, gap: Str) -> Bool {
  place == "{@place}" and gap == if @place == 1 { "" } else { "+{stopwatch.format(@behind)}" }
}

// Returns none if the finish wasn't recorded, or doesn't count. The entrant is one of the field.
pub fn outcome(field: [Entry], entrant: Entry) -> Outcome? {
  claim is_earned(result, field, entrant)

  outcome_among(field.map(rival => rival.counted_finish()), try entrant.counted_finish())
}

// `times` has none for each time that doesn't count, and `time` is one of those that do. Equal
// times share a place, and the next place is skipped, as in 1, 2, 2, 4.
pub fn outcome_among(times: [Time?], time: Time) -> Outcome {
  best = times.filter_map(rival => rival).min() else panic("the time isn't in the field")
  faster = times.count(rival => rival is some(theirs) and theirs < time)
  Outcome { place: 1 + faster, behind: time - best }
}

// Nobody with a place is listed below a worse place, or below anyone with no place.
pub spec fn is_in_order_of_place(listed: [Int], earned: [Outcome?]) -> Bool {
  every position in 1..listed.size {
    if earned.get(listed[position]) is some(some(below)) {
      earned.get(listed[position - 1]) is some(some(above)) and above.place <= below.place
    }
  }
}

// Sorts indexes into `earned` by place. Those with none come last, in order of `unplaced_rank`.
pub fn by_place(
  indexes: [Int],
  earned: [Outcome?],
  unplaced_rank: pure fn(Int) -> Int,
) -> List<Int> {
  indexes.sorted_by(index => (earned[index]?.place else Int.max_value(), unplaced_rank(index)))
}

pub table Feat  | text: Str {
  breaks_record | "new club record"
  equals_record | "equals the record"
  inside_record | "inside the old record"
}

// Only the winners hold a new record, however many others were inside the old one.
pub fn feat(entrant: Entry, earned: Outcome?, record: Entry) -> Feat? {
  // An estimated finish never breaks or equals the record, and nor does a slower one.
  claim (result is not none)
    == (entrant.counted_finish() is some(time)
      and record.counted_finish() is some(best)
      and time <= best)
  claim if result == :breaks_record {
    earned?.place == 1 and entrant.counted_finish() != record.counted_finish()
  }

  margin = (try record.counted_finish()) - (try entrant.counted_finish())
  if margin < 0 { return none }
  if margin == 0 { return :equals_record }
  if earned?.place == 1 { :breaks_record } else { :inside_record }
}

pub proof fn equal_times_share_a_place(
  field: [Entry],
  a: Entry,
  b: Entry,
  of_a: Outcome?,
  of_b: Outcome?,
) {
  require a.counted_finish() == b.counted_finish(),
    is_earned(of_a, field, a),
    is_earned(of_b, field, b)

  claim of_a?.place == of_b?.place
}

pub proof fn faster_beats_slower(
  field: [Entry],
  faster: Size,
  slower: Entry,
  of_faster: Outcome?,
  of_slower: Outcome?,
) {
  require faster < field.size
  require field[faster].counted_finish() is some(a) and slower.counted_finish() is some(b) and a < b
  require is_earned(of_faster, field, field[faster]), is_earned(of_slower, field, slower)

  claim of_faster is some(a) and of_slower is some(b) and a.place < b.place
}

pub proof fn a_missed_finish_or_a_ruling_changes_no_place_or_gap(
  above: [Entry],
  uncounted: Entry,
  below: [Entry],
  entrant: Entry,
  earned: Outcome?,
) {
  require uncounted.counted_finish() is none

  claim is_earned(earned, above + [uncounted] + below, entrant)
    == is_earned(earned, above + below, entrant)
}
