// Animates parts of an SVG with its own <animate> elements, which play even where scripts can't.
import markup
import ./motion { Haste, full_haste }
import ./stopwatch { Time }

// How many times faster than life the replay runs.
pub type Speed = F64 where 0.1 <= it <= 100.0, "must be from 0.1 to 100"

// In seconds on screen. The replay pauses before the start, holds the result, and then repeats.
const pause_before = 1.5
const pause_after = 8.0

// All times here are on the race's clock.
pub data Playback { finish: Time, speed: Speed }

// How much of the race passes in this many seconds on screen.
pub fn Playback.race_time(self, seconds: F64) -> Int {
  (seconds * @speed * F64(stopwatch.second)).round().to_int() else panic("the speed is finite")
}

fn Playback.first(self) -> Int { -@race_time(pause_before) }
fn Playback.last(self) -> Int { @finish + @race_time(pause_after) }

// A value to reach at a time. `haste` shapes the way there from the key before.
pub data Keyframe { time: Int, value: F64, haste: Haste = full_haste / 2 }

pub table Transform | function: Str {
  x                 | "translate"
  y                 | "translate"
  facing            | "scale"
}

fn Transform.arguments(self, value: F64) -> Text {
  number = decimal(value, 3)
  match self {
    :x => "{number} 0"
    :y => "0 {number}"
    :facing => "{number} 1"
  }
}

// Moves `content` through the keys, which are in order. It rests before the first and after the
// last.
pub fn Playback.move(self, transform: Transform, keys: [Keyframe], content: Html) -> Html {
  require keys.size > 0

  all = @with_pauses(keys)
  values = all.map(key => transform.arguments(key.value))
  splines = all[1..].map(key => spline(key.haste)).join(";")
  opening = "animateTransform attributeName='transform' type='{transform.function}'"
    + " calcMode='spline' keySplines='{splines}'"
  animation = @element(opening, all.map(key => key.time), values)
  "<g transform='{transform.function}({values[0]})'>{animation}{content}</g>\n"
}

fn Playback.with_pauses(self, keys: [Keyframe]) -> List<Keyframe> {
  claim result.size == keys.size + 2, every at, key in keys { identical(result[at + 1], key) }
  claim identical(result[0].value, result[1].value)
  claim identical(result[keys.size].value, result[keys.size + 1].value)

  var all: List<Keyframe> = [Keyframe { time: @first(), value: keys[0].value }]
  all.extend(keys)
  all.push(Keyframe { time: @last(), value: keys[keys.size - 1].value })
  all
}

fn spline(haste: Haste) -> Text { handles(haste).map(number => decimal(number, 4)).join(" ") }

// The x and y of both handles of the cubic Bézier that traces a phase's quadratic, so that a
// browser draws the fitted motion.
fn handles(haste: Haste) -> [F64; 4] {
  // A curve whose handles are in order between its ends never turns back or overshoots.
  claim 0.0 <= result[0] <= result[2] <= 1.0, 0.0 <= result[1] <= result[3] <= 1.0

  thirds = F64(3 * full_haste)
  [1.0 / 3.0, F64(2 * haste) / thirds, 2.0 / 3.0, F64(2 * haste + full_haste) / thirds]
}

// A value that changes during the race.
pub type Timeline<T: Copy + Equal> { pub readonly initial: T, changes: List<(Int, T)> }

pub fn timeline<T: Copy + Equal>(take initial: T) -> Timeline<T> {
  Timeline { initial, changes: [] }
}

pub fn Timeline.set(edit self, time: Int, take value: T) {
  current = if @changes.last() is some((_, latest)) { latest } else { @initial }
  if value != current { @changes.push((time, value)) }
}

// Draws each of a timeline's values once, and shows it whenever it's the current one.
pub fn Playback.show<T: Copy + Equal + Key>(
  self,
  values: Timeline<T>,
  draw: fn(T) -> Html,
) -> Html {
  var toggles = Map<T, List<Int>>(), previous = values.initial
  toggles[values.initial] = []
  for (time, value) in values.changes {
    toggles.get_or_insert(previous, []).push(time)
    toggles.get_or_insert(value, []).push(time)
    previous = value
  }

  var shown: Html = ""
  for value, times in toggles {
    content = draw(value)
    if not content.text().is_empty() { shown.add(@toggle(value == values.initial, times, content)) }
  }

  shown
}

// Shows or hides `content` at each of the times.
pub fn Playback.toggle(self, begins_visible: Bool, times: [Int], content: Html) -> Html {
  values =
    List.filled_by(times.size + 1, n => "{if (n % 2 == 0) == begins_visible { 1 } else { 0 }}")
  animation =
    @element("animate attributeName='opacity' calcMode='discrete'", [@first()] + times, values)
  "<g opacity='{values[0]}'>{animation}{content}</g>\n"
}

// Html's templates take no data in these attributes, hence `any_html`. Only numbers and this
// module's own words get here, and never text from the sheet.
fn Playback.element(self, opening: Str, times: [Int], values: [Text]) -> Html {
  // A browser silently ignores an animation that breaks these rules.
  require times.size == values.size and times.is_sorted()
  require times[0] == @first() and times[times.size - 1] <= @last()

  period = F64(@last() - @first())
  seconds = decimal(period / F64(stopwatch.second) / @speed, 6)
  key_times = times.map(time => decimal(F64(time - @first()) / period, 8)).join(";")
  markup.any_html(
    "<{opening} dur='{seconds}s' repeatCount='indefinite'"
      + " keyTimes='{key_times}' values='{values.join(";")}'/>"
  )
}

// A path that keeps passing through `shapes`, which have semicolons between them.
pub fn morph(shapes: Literal, cycle_ms: Int) -> Html {
  timing = "dur='{cycle_ms}ms' repeatCount='indefinite'"
  markup.any_html("<path><animate attributeName='d' {timing} values='{shapes}'/></path>")
}

fn decimal(number: F64, places: Int) -> Text { number.to_fixed(places).without_trailing_zeros() }
