// Generates believable swims, and mistakes to make in them.
import ./event { Event, Pool }
import ./samples { readings }
import ./stopwatch { Time }

// A believable swim in four parts, each with its own swimmer or stroke. The parts' paces differ by
// up to 35%, and the lengths within a part by up to 6%.
pub data Swim { kind: Kind, is_long_course: Bool, part_size: PartSize, parts: [Part; 4] }
pub type ShortSwim = Swim where it.part_size == 1
pub type LongSwim = Swim where it.part_size >= 2
pub type Kind = relay | medley | medley_relay
pub type PartSize = Int where 1 <= it <= 4
pub type Part { slowness: Slowness, wobbles: [Wobble; 4], is_missed: [Bool; 4] }
pub type Slowness = Int where 100 <= it <= 135
pub type Wobble = Int where 100 <= it <= 106

pub fn Swim.event(self) -> Event {
  Event {
    pool: Pool { size: if @is_long_course { 5000 } else { 2500 }, unit: :meter },
    lengths: 4 * @part_size,
    legs: if @kind is :medley { 1 } else { 4 },
    style: if @kind is :relay { :single(:freestyle) } else { :medley },
  }
}

pub fn Swim.duration(self, length: Int) -> Int {
  event = @event()
  own = @parts[length / @part_size]
  seconds_per_meter = 0.6 * event.stroke_of(length).slowness
  meters = event.pool.meters() - if event.start_of(length) is :turn { 0.0 } else { 2.0 }
  hundredths = (100.0 * seconds_per_meter * meters).to_int() else panic("it's about a minute")
  hundredths * own.slowness * own.wobbles[length % @part_size] / 10_000
}

// The walls `first` to `last` are never missed.
pub fn Swim.times(self, first: Int, last: Int) -> List<Time?> {
  readings(List.filled_by(4 * @part_size, wall => samples.Lap {
    duration: @duration(wall),
    is_missed: @parts[wall / @part_size].is_missed[wall % @part_size] and not first <= wall <= last,
  }))
}

// How many times slower one part beside a change is than the other, allowing for the strokes.
pub fn Swim.imbalance(self, times: [Time?], change: Int) -> F64 {
  start = if change < @part_size { 0 } else { recorded(times[change - @part_size]) }
  (middle, end) = (recorded(times[change]), recorded(times[change + @part_size]))
  strokes = @event().stroke_of(change).slowness / @event().stroke_of(change + 1).slowness
  ratio = F64(middle - start) / F64(end - middle) / strokes
  max(ratio, 1.0 / ratio)
}

pub fn recorded(time: Time?) -> Int { time else panic("this wall is never missed") }

// A mistake in one time, as a share of the range from just enough to doubt to nearly a length.
pub type Typo { is_late: Bool, percent: Percent }
pub type Percent = Int where 0 <= it <= 100

// `a` and `b` are the durations of the lengths that the mistake has to make odd.
pub fn Typo.apply(self, edit time: Time?, a: Int, b: Int) {
  least = max(a, b) / 3
  error = least + (min(a, b) - 1 - least) * @percent / 100
  time = time.map(right => if @is_late { right + error } else { right - error })
}
