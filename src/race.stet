// Everyone on a sheet, side by side as if they had swum in one heat.
import ./doubts { catches_impossible_speeds }
import ./entry { Entry, Mistake }
import ./event { Event }
import ./lane { Lane }
import ./results { Outcome }
import ./sheet { Sheet }
import ./splits { is_sound, runs_off_the_clock }
import ./stopwatch { Time }

// Lanes are in the sheet's order, and so are their outcomes.
pub type Race {
  pub readonly title: Text,
  pub readonly event: Event,
  pub readonly lanes: List<Lane>,
  pub readonly outcomes: List<Outcome?>,
  pub readonly record: Lane?,
}
  claim every lane in @lanes { lane.splits.size == @event.lengths }
  claim every lane in @lanes {
    catches_impossible_speeds(lane.doubts, lane.entry, @event.pool)
  }
  claim if @record is some(lane) {
    catches_impossible_speeds(lane.doubts, lane.entry, @event.pool)
  }
  claim @outcomes.size == @lanes.size
  claim every at, lane in @lanes {
    results.is_earned(@outcomes[at], entries_of(@lanes), lane.entry)
  }

pub spec fn entries_of(lanes: [Lane]) -> [Entry] { lanes.map(lane => lane.entry) }

pub fn Race.new(sheet: Sheet) -> Race {
  // Each entry gets its own lane, and the place that the recorded times give it.
  claim if succeeds {
    result.lanes.size == sheet.entries.size
      and result.outcomes.size == sheet.entries.size
      and every at, entry in sheet.entries {
        result.lanes[at].entry == entry
          and result.outcomes[at]?.place == results.place(sheet.entries, entry)
      }
  }

  claim if succeeds {
    result.event == sheet.event and result.record?.entry == sheet.record
  }

  // Sound times are only refused if a missed finish would be estimated at 24 hours or more. An entry
  // with no times stops nobody else's race.
  claim if (any entry in sheet.entries { entry.is_timed() })
      and (every entry in sheet.entries {
        if entry.is_timed() { is_sound(entry.times, entry.waits(sheet.event)) }
      })
      and (if sheet.record is some(record) { is_sound(record.times, record.waits(sheet.event)) }) {
    succeeds or (fails Mistake(why) and runs_off_the_clock(why))
  }

  var lanes = List<Lane>()
  for entry in sheet.entries { lanes.push(Lane(sheet.event, entry)) }
  prove entries_of(lanes) == sheet.entries
  Race {
    title: sheet.title else "Race replay",
    event: sheet.event,
    lanes,
    outcomes: sheet.entries.map(entry => results.outcome(sheet.entries, entry)),
    record: if sheet.record is some(record) { Lane(sheet.event, record) } else { none },
  }
}

pub proof fn only_winners_have_no_gap(race: Race, lane: Size) {
  require lane < race.lanes.size

  claim if race.outcomes[lane] is some(outcome) { (outcome.place == 1) == (outcome.behind == 0) }
}

pub fn Race.last_touch(self) -> Time {
  @lanes.map(lane => lane.finish().time).max() else panic("a sheet has at least one entry")
}

pub fn Race.subtitle(self) -> Text { "{@event.name()}, {@event.pool.name()}" }

pub fn Race.record_caption(self) -> Text? {
  record = try @record
  "Club record {record.label(record.last_wall())}, {record.entry.name}"
}

// The lanes, and then the record if there is one.
pub fn Race.all_swims(self) -> List<Lane> {
  if @record is some(record) { @lanes + [record] } else { @lanes }
}

// How far a recorded finish is inside the record.
pub spec fn Race.inside_record(self, lane: Int) -> Int? {
  (try (try @record).entry.finish()) - (try (try @lanes.get(lane)).entry.finish())
}

// What to say beside a lane's result, if anything.
pub fn Race.remark(self, lane: Size) -> Text {
  claim (result == "finish not timed") == (@lanes[lane].entry.finish() is none)
  claim (result == "new club record")
    == (@inside_record(lane) is some(margin) and margin > 0 and @outcomes[lane]?.place == 1)
  claim (result == "equals the record") == (@inside_record(lane) == 0)

  if @outcomes[lane] is none { return "finish not timed" }
  record = @record else return ""
  field = @lanes.map(rival => rival.entry)
  results.feat(field, field[lane], record.entry)?.text else ""
}
