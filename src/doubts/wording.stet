// The words of each warning. Nothing here decides what's doubted.
import ../event { Event, Pool }
import ../pace { Stretch }
import ../stopwatch { Time }

pub fn left_early(lead: Time) -> Text { "left {stopwatch.format(lead)} before the touch" }
pub fn waited(delay: Time) -> Text { "waited {stopwatch.format(delay)} on the block" }

// Names the time that ends a stretch. A warning about it goes on with one of the reasons below.
pub fn reading(event: Event, stretch: Stretch) -> Text {
  "{stopwatch.format(stretch.end)} at {event.wall_name(stretch.last)}"
}

pub fn off_between_walls(is_late: Bool) -> Text { off_between("walls", is_late) }
pub fn off_between_legs(is_late: Bool) -> Text { off_between("legs", is_late) }

fn off_between(neighbors: Str, is_late: Bool) -> Text {
  "looks too {if is_late { "late" } else { "early" }} for the {neighbors} on either side"
}

pub fn disagrees_with(event: Event, other: Stretch) -> Text {
  "doesn't fit with {reading(event, other)}, and either could be wrong"
}

// `usual` is in hundredths.
pub fn odd_pace(pool: Pool, stretch: Stretch, usual: F64) -> Text {
  seconds = (usual / F64(stopwatch.second)).to_fixed(0)
  "{meaning(pool, stretch, stretch)}, where the other lengths suggest about {seconds} s"
}

pub fn too_fast(pool: Pool, from: Stretch, to: Stretch) -> Text {
  "{meaning(pool, from, to)}, which is faster than anyone swims"
}

pub fn too_slow(pool: Pool, from: Stretch, to: Stretch) -> Text {
  "{meaning(pool, from, to)}, which is hardly moving"
}

fn meaning(pool: Pool, from: Stretch, to: Stretch) -> Text {
  "means {pool.distance(to.last - from.first + 1)} in {stopwatch.format(to.end - from.start)}"
}
