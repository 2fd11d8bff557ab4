// Fits smooth motion to one length: a push from the wall, a glide that slows, and steady swimming.
// It's all in whole numbers, so that no rounding can move a touch or let a swimmer slip back.
import ./event { Pool, Start }
import ./stopwatch { Time }

// A position within a length, from 0 at the wall that was left to `whole` at the other.
pub const whole = 100_000
pub type Progress = Int where 0 <= it <= whole

// A phase's first speed as a share of its first and last speeds together. So 0 starts from rest,
// and half of `full_haste` is steady.
pub const full_haste = 1000
pub type Haste = Int where 0 <= it <= full_haste

// The number of steps that a phase's time is divided into.
const steps = 100_000
type Step = Int where 0 <= it <= steps

// A part of a length in which the speed changes at a constant rate.
pub data Phase { start: Time, end: Time, distance: Progress, haste: Haste } where start <= end

fn Phase.step_at(self, time: Time) -> Step { (time - @start) * steps / (@end - @start) }

// A blend of speeding up from rest and slowing to a stop.
fn Phase.covered_at_step(self, step: Step) -> Int {
  speeding = step * step
  slowing = steps * steps - (steps - step) * (steps - step)
  @distance * (@haste * slowing + (full_haste - @haste) * speeding) / (full_haste * steps * steps)
}

fn Phase.covered(self, time: Time) -> Int {
  claim 0 <= result <= @distance
  claim if time < @end and @distance > 0 { result < @distance }

  if time >= @end { return @distance }
  if time <= @start { return 0 }
  @covered_at_step(@step_at(time))
}

proof fn phase_moves_forward(phase: Phase, earlier: Time, later: Time) {
  require earlier <= later

  claim phase.covered(earlier) <= phase.covered(later)

  if phase.start < earlier and later < phase.end {
    steps_move_forward(phase, phase.step_at(earlier), phase.step_at(later))
  }
}

proof fn steps_move_forward(phase: Phase, a: Step, b: Step) {
  require a <= b

  claim phase.covered_at_step(a) <= phase.covered_at_step(b)

  prove a * a <= b * b
  prove (steps - b) * (steps - b) <= (steps - a) * (steps - a)
}

// The motion along one length.
pub type Crossing { pub readonly push: Phase, pub readonly glide: Phase, pub readonly swim: Phase }
  claim @push.end == @glide.start and @glide.end == @swim.start and @swim.start < @swim.end
  claim @push.distance + @glide.distance + @swim.distance == whole and @swim.distance > 0

pub fn Crossing.leaves(self) -> Time { @push.start }
pub fn Crossing.touches(self) -> Time { @swim.end }
pub fn Crossing.phases(self) -> [Phase; 3] { [@push, @glide, @swim] }

pub fn Crossing.progress(self, time: Time) -> Progress {
  // The swimmer is at the far wall from the time of the touch, and not a hundredth sooner.
  claim (result == whole) == (time >= @touches())
  claim if time < @leaves() { result == 0 }

  @push.covered(time) + @glide.covered(time) + @swim.covered(time)
}

pub proof fn never_drifts_backward(crossing: Crossing, earlier: Time, later: Time) {
  require earlier <= later

  claim crossing.progress(earlier) <= crossing.progress(later)

  phase_moves_forward(crossing.push, earlier, later)
  phase_moves_forward(crossing.glide, earlier, later)
  phase_moves_forward(crossing.swim, earlier, later)
}

// Only the ratios of these speeds matter. The length's time sets their scale.
const breakout_speed = 100
const touch_speed = 92

table surge_speed(start: Start) -> Int {
  :dive        => 250
  :water_start => 215
  :turn        => 185
}

// The push and the glide last as long as it takes to swim this many hundredths of a meter or yard.
const push_size = 80
const glide_size = 450

pub fn fit(pool: Pool, start: Start, leaves: Time, touches: Time) -> Crossing {
  require leaves < touches
  proved require leaves < touches
  claim result.leaves() == leaves and result.touches() == touches

  duration = touches - leaves
  push_time = duration * push_size / (push_size + glide_size + pool.size)
  glide_time = duration * glide_size / (push_size + glide_size + pool.size)
  peak = leaves + push_time
  breakout = peak + glide_time

  // Each phase's share of the length is the area under its speed.
  surge = surge_speed(start)
  push_area = push_time * surge
  glide_area = glide_time * (surge + breakout_speed)
  area = push_area + glide_area + (touches - breakout) * (breakout_speed + touch_speed)
  pushed = whole * push_area / area
  glided = whole * glide_area / area
  swum = whole - pushed - glided

  Crossing {
    push: Phase { start: leaves, end: peak, distance: pushed, haste: 0 },
    glide: Phase {
      start: peak,
      end: breakout,
      distance: glided,
      haste: haste(surge, breakout_speed),
    },
    swim: Phase {
      start: breakout,
      end: touches,
      distance: swum,
      haste: haste(breakout_speed, touch_speed),
    },
  }
}

fn haste(first_speed: Int, last_speed: Int) -> Haste {
  full_haste * first_speed / (first_speed + last_speed)
}
