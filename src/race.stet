// Everyone on a sheet, side by side as if they had swum in one heat.
import ./event { Event }
import ./lane { Lane }
import ./results { Outcome }
import ./sheet { Sheet }

// Lanes are in the sheet's order, and so are their outcomes.
pub type Race {
  pub readonly title: Text,
  pub readonly event: Event,
  pub readonly lanes: List<Lane>,
  pub readonly outcomes: List<Outcome?>,
}

pub fn Race.new(sheet: Sheet) -> Race {
  var lanes = List<Lane>()
  for entry in sheet.entries { lanes.push(Lane(sheet.event, entry)) }
  Race {
    title: sheet.title else "Race replay",
    event: sheet.event,
    lanes,
    outcomes: sheet.entries.map(entry => results.outcome(sheet.entries, entry)),
  }
}

pub fn Race.subtitle(self) -> Text { "{@event.name()}, {@event.pool.distance(1)} pool" }

// What to say beside a lane's result, if anything.
pub fn Race.remark(self, lane: Int) -> Text {
  if @outcomes[lane] is none { "finish not timed" } else { "" }
}
