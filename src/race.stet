// Everyone on a sheet, side by side as if they had swum in one heat.
import ./doubts { catches_impossible_speeds }
import ./entry { Entry, Mistake }
import ./event { Event }
import ./lane { Lane }
import ./results { Outcome }
import ./sheet { Sheet }
import ./splits { is_sound, runs_off_the_clock }
import ./stopwatch { Time }

// Entries are in the sheet's order, and so are their lanes and outcomes. An `index` is a position
// in all three.
pub type Race {
  pub readonly title: Text,
  pub readonly event: Event,
  pub readonly entries: List<Entry>,
  pub readonly lanes: List<Lane?>,
  pub readonly outcomes: List<Outcome?>,
  pub readonly record: Lane?,
}
  claim @lanes.size == @entries.size and @outcomes.size == @entries.size
  claim every entry in @entries { entry.fits(@event) }
  // A swim is rebuilt for each entry that has a recorded time, and for no other.
  claim every at, entry in @entries {
    if entry.is_timed() { @lanes[at]?.entry == entry } else { @lanes[at] is none }
  }
  claim every swim in @lanes {
    if swim is some(lane) {
      lane.splits.size == lane.entry.times.size
        and catches_impossible_speeds(lane.doubts, lane.entry, @event.pool)
    }
  }
  claim if @record is some(lane) {
    catches_impossible_speeds(lane.doubts, lane.entry, @event.pool)
  }
  claim every at, entry in @entries { results.is_earned(@outcomes[at], @entries, entry) }

pub fn Race.new(sheet: Sheet) -> Race {
  claim if succeeds { result.entries == sheet.entries }
  claim if succeeds {
    result.event == sheet.event and result.record?.entry == sheet.record
  }

  // Sound times are only refused if a missed finish would be estimated at 24 hours or more. An
  // entry with no times stops nobody else's race.
  claim if (any entry in sheet.entries { entry.is_timed() })
      and (every entry in sheet.entries {
        if entry.is_timed() { is_sound(entry.times, entry.waits(sheet.event)) }
      })
      and (if sheet.record is some(record) { is_sound(record.times, record.waits(sheet.event)) }) {
    succeeds or (fails Mistake(why) and runs_off_the_clock(why))
  }

  if not sheet.entries.any(entry => entry.is_timed()) {
    fail splits.no_recorded_time(sheet.event, sheet.entries[0])
  }

  var lanes = List<Lane?>()
  for entry in sheet.entries {
    lanes.push(if entry.is_timed() { Lane(sheet.event, entry) } else { none })
  }

  Race {
    title: sheet.title else "Race replay",
    event: sheet.event,
    entries: sheet.entries,
    lanes,
    outcomes: sheet.entries.map(entry => results.outcome(sheet.entries, entry)),
    record: if sheet.record is some(record) { Lane(sheet.event, record) } else { none },
  }
}

pub proof fn only_winners_have_no_gap(race: Race, index: Size) {
  require index < race.lanes.size

  claim if race.outcomes[index] is some(outcome) { (outcome.place == 1) == (outcome.behind == 0) }
}

pub proof fn an_untimed_entry_gets_nothing(race: Race, index: Size) {
  require index < race.entries.size, every time in race.entries[index].times { time is none }

  claim race.lanes[index] is none, race.outcomes[index] is none
  claim race.remark(index) == (race.entries[index].ruling?.remark(race.event) else "not timed")
}

pub proof fn a_ruling_gets_no_place_or_record(race: Race, index: Size) {
  require index < race.entries.size, race.entries[index].ruling is not none

  claim race.outcomes[index] is none
  claim every feat: results.Feat { race.remark(index) != feat.text }
}

// `without` is the same race with the entry at `ruled_out` deleted from the sheet.
pub proof fn a_ruling_changes_no_other_result(
  race: Race,
  without: Race,
  ruled_out: Size,
  index: Size,
) {
  require ruled_out < race.entries.size, race.entries[ruled_out].ruling is not none
  require without.entries == race.entries[..ruled_out] + race.entries[ruled_out + 1..]
  require without.event == race.event, without.record?.entry == race.record?.entry
  require index < without.entries.size

  spec same = if index < ruled_out { index } else { index + 1 }
  claim race.outcomes[same] == without.outcomes[index]
  claim race.remark(same) == without.remark(index)
}

pub fn Race.last_touch(self) -> Time {
  @lanes.filter_map(lane => lane?.last_split().time).max() else panic("somebody was timed")
}

pub fn Race.subtitle(self) -> Text { "{@event.name()}, {@event.pool.name()}" }

pub fn Race.record_caption(self) -> Text? {
  record = try @record
  "Club record {record.label(record.last_wall())}, {record.entry.name}"
}

// The lanes that were timed, and then the record if there is one.
pub fn Race.all_swims(self) -> List<Lane> { (@lanes + [@record]).filter_map(swim => swim) }

// How far a recorded finish is inside the record.
pub spec fn Race.inside_record(self, index: Int) -> Int? {
  (try (try @record).entry.counted_finish()) - (try (try @entries.get(index)).counted_finish())
}

// What to say beside a lane's result, if anything.
pub fn Race.remark(self, index: Size) -> Text {
  claim if @entries[index].ruling is some(ruling) { result == ruling.remark(@event) }
  claim (result == "not timed")
    == (@entries[index].ruling is none and not @entries[index].is_timed())
  claim (result == "finish not timed")
    == (@entries[index].ruling is none
      and @entries[index].is_timed()
      and @entries[index].counted_finish() is none)
  claim (result == "new club record")
    == (@inside_record(index) is some(margin) and margin > 0 and @outcomes[index]?.place == 1)
  claim (result == "equals the record") == (@inside_record(index) == 0)

  if @entries[index].ruling is some(ruling) { return ruling.remark(@event) }
  if @lanes[index] is none { return "not timed" }
  if @outcomes[index] is none { return "finish not timed" }
  record = @record else return ""
  results.feat(@entries[index], @outcomes[index], record.entry)?.text else ""
}
