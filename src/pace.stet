// Works out how long a length should take, going by the swimmer's other lengths.
import ./event { Event, Start }
import ./stopwatch { Time }

// Only this many stretches on each side are consulted, since a swimmer fades over a long race.
const neighbors = 3

// The lengths `first` to `last`, which lie between two recorded times. That's one length, unless
// walls were missed. `pace` is their time for each unit of effort. For a swimmer who stopped, the
// last wall that they reached stands in for the finish.
pub data Stretch { first: Int, last: Int, start: Time, end: Time, pace: F64, ends_at_finish: Bool }

pub fn Stretch.duration(self) -> Int { @end - @start }
pub fn Stretch.lengths(self) -> Int { @last - @first + 1 }

// The pace of two stretches taken together.
pub fn Stretch.pace_with(self, other: Stretch) -> F64 {
  (a, b) = (F64(@duration()), F64(other.duration()))
  (a + b) / (a / @pace + b / other.pace)
}

// What a start gains over a push from the wall.
table free_meters(start: Start) -> F64 {
  :dive        => 3.0
  :water_start => 1.5
  :turn        => 0.0
}

// How long a length takes, as a multiple of a freestyle length that begins with a turn.
fn effort(event: Event, length: Int) -> F64 {
  meters = event.pool.meters()
  event.stroke_of(length).slowness * meters / (meters + free_meters(event.start_of(length)))
}

// Whether this runs from the start or a recorded time to any later recorded time.
pub spec fn Stretch.spans(self, times: [Time?]) -> Bool {
  0 <= @first <= @last < times.size
    and (if @first == 0 { @start == 0 } else { times[@first - 1] == @start })
    and times[@last] == @end
}

// A stretch runs from the start or a recorded time to the next recorded time.
pub spec fn Stretch.is_from(self, times: [Time?]) -> Bool {
  @spans(times) and every wall in @first..@last { times[wall] is none }
}

// How many lengths come before the stretch at `at`.
pub spec fn lengths_before(all: [Stretch], at: Int) -> Int {
  if 0 < at <= all.size { all[at - 1].last + 1 } else { 0 }
}

// Lengths after the last recorded time belong to no stretch.
pub fn stretches(event: Event, times: [Time?]) -> List<Stretch> {
  claim every at, stretch in result {
    stretch.is_from(times) and stretch.first == lengths_before(result, at)
  }

  claim every stretch in result { stretch.ends_at_finish == (stretch.last == times.size - 1) }
  claim every wall in lengths_before(result, result.size)..times.size { times[wall] is none }
  claim every wall, time in times {
    time is none or any stretch in result { stretch.last == wall }
  }

  var found = List<Stretch>(), first = 0, start: Time = 0, total_effort = 0.0
  for wall, time in times {
    invariant first == lengths_before(found, found.size), 0 <= first <= wall
    invariant if first == 0 { start == 0 } else { times[first - 1] == start }
    invariant every missed in first..wall { times[missed] is none }

    total_effort += effort(event, wall)
    end = time else continue
    found.push(Stretch {
      first,
      last: wall,
      start,
      end,
      pace: F64(end - start) / total_effort,
      ends_at_finish: wall == times.size - 1,
    })

    first = wall + 1
    start = end
    total_effort = 0.0
  }

  found
}

// `is_like_for_like` is false if the time had to come from teammates or from other strokes.
pub data Usual { time: F64, is_like_for_like: Bool }

// `at` is the stretch that holds the length, or `all.size` if it's after the last recorded time.
pub fn usual(event: Event, all: [Stretch], at: Int, length: Int) -> Usual {
  var nearby = List<Stretch>()
  for other in max(at - neighbors, 0)..min(at + neighbors + 1, all.size) {
    if other != at { nearby.push(all[other]) }
  }

  alike = nearby.filter(other => other.is_like(event, length))
  var paces = (if alike.is_empty() { nearby } else { alike }).map(other => other.pace)

  // A median keeps one wrong entry from spreading. The stretch's own pace only chooses between
  // the two middle ones, or stands in when there are no others.
  if paces.size % 2 == 0 and all.get(at) is some(own) { paces.push(own.pace) }
  paces.sort_by(pace => pace)
  Usual {
    time: paces[paces.size / 2] * effort(event, length),
    is_like_for_like: not alike.is_empty(),
  }
}

// Returns the usual time for each length of one stretch.
pub fn usual_lengths(event: Event, all: [Stretch], at: Int) -> List<Usual> {
  List.filled_by(all[at].lengths(), n => usual(event, all, at, all[at].first + n))
}

// Whether a stretch is one of just two that its swimmer has in its stroke, so that each takes its
// usual pace from the other. A stretch that spans a missed change is nobody's.
pub fn is_one_of_two(event: Event, all: [Stretch], at: Int) -> Bool {
  length = all[at].last
  nearby = all[max(at - neighbors, 0)..min(at + neighbors + 1, all.size)]
  all[at].is_like(event, length) and nearby.count(other => other.is_like(event, length)) == 2
}

pub fn Stretch.is_like(self, event: Event, length: Int) -> Bool {
  is_alike(event, @first, length) and is_alike(event, @last, length)
}

// Whether the same swimmer swims both lengths, in the same stroke.
pub fn is_alike(event: Event, a: Int, b: Int) -> Bool {
  event.leg_of(a) == event.leg_of(b) and event.stroke_of(a) == event.stroke_of(b)
}
