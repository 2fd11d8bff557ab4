// The speeds that nobody swims at, whatever their other lengths were.
import ../doubts { is_impossible, joined }
import ../event { Pool }
import ../pace { Stretch }
import ./wording

// Speeds are in micrometers a hundredth, so that they compare exactly. World records are set at
// about 2.5 m/s.
const meter_a_second = 10_000
const fastest_speed = 3 * meter_a_second
const slowest_speed = 15 * meter_a_second / 100

// Why nobody could have swum from the start of one stretch to the end of another, if that's so.
pub fn impossibility(pool: Pool, from: Stretch, to: Stretch) -> Text? {
  claim (result is not none) == is_impossible(joined(from, to), pool)

  distance = (to.last - from.first + 1) * pool.micrometers()
  duration = to.end - from.start
  if distance > fastest_speed * duration {
    wording.too_fast(pool, from, to)
  } else if distance < slowest_speed * duration {
    wording.too_slow(pool, from, to)
  } else {
    none
  }
}

pub fn could_be_swum_in(pool: Pool, stretch: Stretch, hundredths: F64) -> Bool {
  speed = F64(stretch.lengths() * pool.micrometers()) / hundredths
  F64(slowest_speed) <= speed <= F64(fastest_speed)
}
