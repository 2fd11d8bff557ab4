// What is being swum: the pool, the distance, and the stroke and start of each length.

pub table Unit | symbol: Str | micrometers: Int {
  meter        | "m"         | 1_000_000
  yard         | "yd"        | 914_400
}

// A pool's length is in hundredths of its unit, since some are 33.33 m.
pub type PoolSize = Int where 100 <= it <= 100_000
pub data Pool { size: PoolSize, unit: Unit }

pub fn Pool.micrometers(self) -> Int { @size * (@unit.micrometers / 100) }
pub fn Pool.meters(self) -> F64 { F64(@size) / 100.0 * (F64(@unit.micrometers) / 1e6) }

// Gives the exact size, as in "12.5 m pool".
pub fn Pool.name(self) -> Text {
  size = "{@size / 100}.{(@size % 100).zero_pad(2)}"
  "{size.without_trailing_zeros()} {@unit.symbol} pool"
}

// Names a distance to the nearest whole unit, as in "100 m".
pub fn Pool.distance(self, lengths: Int) -> Text { "{(@size * lengths + 50) / 100} {@unit.symbol}" }

// `slowness` is a typical club swimmer's time, as a multiple of their freestyle time.
pub table Stroke | slowness: F64 {
  freestyle      | 1.0
  backstroke     | 1.13
  breaststroke   | 1.27
  butterfly      | 1.08
}

pub type Style = single(Stroke) | medley

// How a length begins. A backstroke race starts in the water.
pub type Start = dive | water_start | turn

const individual_medley: [Stroke; 4] = [:butterfly, :backstroke, :breaststroke, :freestyle]
const medley_relay: [Stroke; 4] = [:backstroke, :breaststroke, :butterfly, :freestyle]

pub type Count = Int where it >= 1

// Lengths, legs and walls are numbered from 0, and wall n is at the end of length n. A race that
// isn't a relay has one leg.
pub data Event { pool: Pool, lengths: Count, legs: Count = 1, style: Style = :single(:freestyle) }
  where lengths % legs == 0, style is not :medley or (lengths % 4 == 0 and legs is 1 | 4)

pub fn Event.is_relay(self) -> Bool { @legs > 1 }
pub fn Event.lengths_per_leg(self) -> Int { @lengths / @legs }
pub fn Event.leg_of(self, length: Int) -> Int { length / @lengths_per_leg() }
pub fn Event.begins_leg(self, length: Int) -> Bool { length % @lengths_per_leg() == 0 }
pub fn Event.wall_name(self, wall: Int) -> Text { @pool.distance(wall + 1) }

pub fn Event.first_length_of(self, leg: Int) -> Int { leg * @lengths_per_leg() }

// The wall where a leg begins. That's the change before it, or -1 for the start.
pub fn Event.starting_wall_of(self, leg: Int) -> Int { @first_length_of(leg) - 1 }

pub fn Event.last_wall_of(self, leg: Size) -> Int {
  claim @leg_of(result) == leg, @leg_of(result + 1) == leg + 1

  (leg + 1) * @lengths_per_leg() - 1
}

pub fn Event.stroke_of(self, length: Int) -> Stroke {
  match @style {
    :single(stroke) => stroke
    :medley if @is_relay() => medley_relay[@leg_of(length)]
    :medley => individual_medley[length / (@lengths / 4)]
  }
}

pub fn Event.start_of(self, length: Int) -> Start {
  if not @begins_leg(length) { return :turn }
  if @stroke_of(length) is :backstroke { :water_start } else { :dive }
}

// Names the event as a meet's program would, as in "4 × 50 m medley relay".
pub fn Event.name(self) -> Text {
  style = match @style {
    :single(stroke) => stroke.name
    :medley => "medley"
  }

  swim = "{@pool.distance(@lengths_per_leg())} {style}"
  if @is_relay() { "{@legs} × {swim} relay" } else { swim }
}
