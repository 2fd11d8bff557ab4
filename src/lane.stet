// One entry's whole swim, rebuilt from its times.
import ./doubts { Doubt, Subject, blames, blames_no_estimate, catches_impossible_speeds }
import ./entry { Entry, Mistake }
import ./event { Event }
import ./motion { Crossing, whole }
import ./splits { Split, is_faithful }
import ./stopwatch { Time }

pub type Lane {
  pub readonly entry: Entry,
  pub readonly splits: List<Split>,
  pub readonly crossings: List<Crossing>,
  pub readonly doubts: List<Doubt>,
}
  claim is_faithful(@splits, @entry.times)
  claim blames_no_estimate(@doubts, @entry)
  claim @crossings.size == @splits.size > 0
  claim every wall in 0..@splits.size { @crossings[wall].touches() == @splits[wall].time }
  // Nobody leaves a wall before it has been touched.
  claim every wall in 1..@splits.size { @crossings[wall].leaves() >= @splits[wall - 1].time }

proof fn walls_are_in_order(lane: Lane) {
  claim every wall in 0..lane.splits.size { wall < lane.splits[wall].time }
  claim every b in 0..lane.splits.size {
    every a in 0..b { lane.splits[a].time < lane.splits[b].time }
  }

  prove every wall in 1..lane.splits.size { lane.splits[wall - 1].time < lane.splits[wall].time }
}

pub fn Lane.new(event: Event, entry: Entry) -> Lane {
  claim if succeeds { result.entry == entry }
  claim if succeeds {
    every length, wait in entry.waits(event) {
      result.crossings[length].leaves() == splits.time_before(result.splits, length) + wait
    }
  }

  claim if succeeds { result.doubts == doubts.find(event, entry) }
  claim if succeeds { catches_impossible_speeds(result.doubts, entry, event.pool) }
  claim if splits.is_sound(entry.times, entry.waits(event)) {
    succeeds or (entry.missed_last_wall() and fails Mistake(why) and splits.runs_off_the_clock(why))
  }

  completed = splits.complete(event, entry)
  waits = entry.waits(event)
  var crossings = List<Crossing>()
  for length, split in completed {
    leaves = splits.time_before(completed, length) + waits[length]
    crossings.push(motion.fit(event.pool, event.start_of(length), leaves, split.time))
  }

  Lane { entry, splits: completed, crossings, doubts: doubts.find(event, entry) }
}

pub proof fn touches_at_the_recorded_time(lane: Lane, wall: Size, recorded: Time, time: Time) {
  require wall < lane.entry.times.size and lane.entry.times[wall] == recorded

  claim (lane.crossings[wall].progress(time) == whole) == (time >= recorded)
}

pub fn Lane.last_wall(self) -> Int { @splits.size - 1 }

// Where the swim ends. It may be an estimate or a DNF's, so it needn't count toward the result.
pub fn Lane.last_split(self) -> Split { @splits[@last_wall()] }

pub fn Lane.is_doubted(self, wall: Int) -> Bool { @has_doubt(wall, :touch) }

pub fn Lane.is_any_doubted(self, first: Int, last: Int) -> Bool {
  claim result == any wall in first..=last { blames(@doubts, wall) }

  for wall in first..=last {
    if @is_doubted(wall) { return true }
  }

  false
}

fn Lane.has_doubt(self, length: Int, subject: Subject) -> Bool {
  @doubts.any(doubt => doubt.length == length and doubt.subject == subject)
}

// A wall's time as it's always shown, with ~ before an estimate and ! after a doubtful time.
pub fn Lane.label(self, wall: Size) -> Text {
  claim result.starts_with("~") == (@entry.times[wall] is none)
  claim result.ends_with("!") == blames(@doubts, wall)
  claim if @entry.times[wall] is some(recorded) {
    result == stopwatch.format(recorded) or result == stopwatch.format(recorded) + "!"
  }

  @splits[wall].label() + if @is_doubted(wall) { "!" } else { "" }
}

// A relay swimmer's name, after their takeover if it was timed, since a long name gets cut.
pub fn Lane.leg_label(self, event: Event, number: Int) -> Text {
  leg = @entry.legs[number]
  mark = if @has_doubt(event.first_length_of(number), :takeover) { "!" } else { "" }
  match leg.takeover {
    some(:after_touch(delay)) => "+{stopwatch.format(delay)}{mark} {leg.swimmer}"
    some(:before_touch(lead)) => "-{stopwatch.format(lead)}{mark} {leg.swimmer}"
    none => leg.swimmer
  }
}

// The time at this wall, and at the next if there is one.
pub fn Lane.touch_and_next(self, wall: Int) -> List<Int> {
  @splits[wall..].first_items(2).map(split => Int(split.time))
}

pub fn Lane.walls_touched(self, time: Time) -> Int {
  claim 0 <= result <= min(@splits.size, time)
  claim every wall, split in @splits { (wall < result) == (split.time <= time) }

  proof walls_are_in_order(self)
  @splits.partition_point(split => split.time <= time)
}

// The distance swum since the start, where each length counts as `whole`.
pub fn Lane.distance(self, time: Time) -> Int {
  done = @walls_touched(time)
  current = @crossings.get(done) else return done * whole
  done * whole + current.progress(time)
}

pub proof fn never_loses_ground(lane: Lane, earlier: Time, later: Time) {
  require earlier <= later

  claim lane.distance(earlier) <= lane.distance(later)

  if lane.crossings.get(lane.walls_touched(earlier)) is some(crossing) {
    motion.never_drifts_backward(crossing, earlier, later)
  }
}

pub proof fn reaches_each_wall_on_time(lane: Lane, wall: Size, recorded: Time, time: Time) {
  require wall < lane.entry.times.size and lane.entry.times[wall] == recorded

  claim (lane.distance(time) >= (wall + 1) * whole) == (time >= recorded)
}

pub proof fn stops_at_the_last_wall_reached(lane: Lane, time: Time) {
  claim lane.splits.size == lane.entry.times.size
  claim lane.distance(time) <= lane.entry.times.size * whole
}

// The first time at which the swimmer has gone this far.
pub fn Lane.time_to_reach(self, distance: Int) -> Time {
  claim if distance <= @splits.size * whole { @distance(result) >= distance }
  claim if result > 0 { @distance(result - 1) < distance }

  var low: Time = 0, high = @last_split().time
  while low < high {
    // The swimmer is that far by `high`, if they ever get there.
    invariant if distance <= @splits.size * whole { @distance(high) >= distance }

    // And the swimmer wasn't that far just before `low`.
    invariant if low > 0 { @distance(low - 1) < distance }

    middle = (low + high) / 2
    if @distance(middle) < distance { low = middle + 1 } else { high = middle }
  }

  low
}

// A missed wall leaves the swimmer's position unknown from the touch before it to the touch after.
pub spec fn Lane.is_near_missed_wall(self, time: Int) -> Bool {
  any wall in 0..@entry.times.size {
    @entry.times[wall] is none
      and (if @splits.get(wall - 1) is some(before) { before.time < time })
      and (if @splits.get(wall + 1) is some(after) { time < after.time })
  }
}

// Whether the swimmer's position depends on an estimate, at the wall behind or the wall ahead.
pub fn Lane.rests_on_estimate(self, time: Time) -> Bool {
  claim result == @is_near_missed_wall(time)

  done = @walls_touched(time)
  if @splits.get(done - 1) is some(behind) {
    if behind.is_estimate or behind.time == time { return behind.is_estimate }
  }

  @splits.get(done) is some(ahead) and ahead.is_estimate
}
