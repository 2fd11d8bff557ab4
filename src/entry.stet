// What the coach wrote down for one swimmer or relay team. Nothing here is ever an estimate.
import ./event { Event }
import ./stopwatch { Time }

// How long after a teammate's touch a relay swimmer left the block, or how long before it.
pub type Takeover = after_touch(Time) | before_touch(Time)

// `line` is where the leg's times are on the sheet.
pub data Leg { swimmer: Text, line: Int, takeover: Takeover? = none }

// Why an entry is out of the result. They're listed in this order.
pub table Code | word: Str {
  dq           | "DQ"
  dnf          | "DNF"
  dns          | "DNS"
}

pub fn Code.stops_short(self) -> Bool { self is :dnf | :dns }

// `swimmer` is whose line it's on. `reason` is empty if none was given.
pub data Ruling { code: Code, swimmer: Text, reason: Text }

pub fn Ruling.remark(self, event: Event) -> Text {
  claim result.starts_with(@code.word)

  var remark: Text = @code.word
  if event.is_relay() and @code is not :dns { remark.add(" ({@swimmer})") }
  if not @reason.is_empty() { remark.add(": {@reason}") }
  remark
}

// `times` has the stopwatch's reading at each wall that was reached, or none where it was missed.
// `line` is where the name is on the sheet.
pub data Entry {
  name: Text,
  line: Int,
  heat: Text,
  legs: List<Leg>,
  times: List<Time?>,
  ruling: Ruling? = none,
} where legs.size > 0 and (times.size > 0 or ruling is not none)

// The finishing time that counts toward the result.
pub fn Entry.counted_finish(self) -> Time? {
  claim if @ruling is none {
    @times.last() is some(last) and result == last
  } else {
    result is none
  }

  if @ruling is none { @times[@times.size - 1] } else { none }
}

pub spec fn Entry.missed_last_wall(self) -> Bool { @times.last() is some(none) }

// Where an entry is listed among those with no place. A missed finish comes before any ruling.
pub fn Entry.unplaced_rank(self) -> Int {
  if @ruling is some(ruling) { 1 + Int(ruling.code) } else { 0 }
}

pub fn Entry.is_timed(self) -> Bool { @times.any(time => time is not none) }

// A heat that's only a number gets a word before it, so that it isn't taken for a lane or a place.
pub fn Entry.heat_label(self) -> Text {
  if @heat.to_u64() is none { @heat } else { "Heat {@heat}" }
}

// An entry has every wall and every leg, or else ends with the swimmer who stopped.
pub fn Entry.fits(self, event: Event) -> Bool {
  match @ruling?.code {
    none | some(:dq) => @times.size == event.lengths and @legs.size == event.legs
    some(:dnf) => @times.size < event.lengths and @legs.size == event.leg_of(@times.size) + 1
    some(:dns) => @times.is_empty() and @legs.size == 1
  }
}

pub fn Entry.leg_at(self, event: Event, length: Int) -> Leg { @legs[event.leg_of(length)] }

// How long the swimmer stays on the block before each length. One who left early is drawn leaving
// at the touch, since a lane shows one swimmer at a time.
pub fn Entry.waits(self, event: Event) -> List<Time> {
  claim result.size == @times.size
  claim every length, wait in result {
    if length > 0
        and event.begins_leg(length)
        and @leg_at(event, length).takeover is some(:after_touch(delay)) {
      wait == delay
    } else {
      wait == 0
    }
  }

  List.filled_by(@times.size, length => @wait_before(event, length))
}

fn Entry.wait_before(self, event: Event, length: Int) -> Time {
  if length == 0 or not event.begins_leg(length) { return 0 }
  if @leg_at(event, length).takeover is some(:after_touch(delay)) { delay } else { 0 }
}

// Why a sheet can't be replayed. It has no line if it's about the whole sheet.
pub data Mistake { line: Int?, message: Text }

pub fn Entry.mistake(self, event: Event, wall: Int, message: Str) -> Mistake {
  Mistake { line: @leg_at(event, wall).line, message }
}
