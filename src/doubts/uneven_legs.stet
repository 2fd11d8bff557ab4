// With one time to a swimmer, doubts a change that has a slow leg on one side and a fast one on the
// other, going by the average pace of the team's remaining legs.
import ../doubts { Doubt, about_touch }
import ../event { Event }
import ../pace { Stretch }
import ./wording

// How many times slower and faster than that average the two legs may be.
// The margin is far less than a hundredth, and stops rounding from putting exactly 1.2 times over.
const tolerance = 1.2 + 1e-10

pub fn find(event: Event, stretches: [Stretch]) -> List<Doubt> {
  claim every doubt in result {
    any stretch in stretches { doubt.length == stretch.last }
  }

  if stretches.size < 3 or not has_one_time_per_leg(event, stretches) { return [] }

  total = stretches.sum(stretch => stretch.pace)
  var doubts = List<Doubt>()
  for at in 0..stretches.size - 1 {
    (before, after) = (stretches[at].pace, stretches[at + 1].pace)
    average = (total - before - after) / F64(stretches.size - 2)
    if max(before, after) > average * tolerance and average > min(before, after) * tolerance {
      reason = wording.off_between_legs(is_late: before > after)
      doubts.push(about_touch(event, stretches[at], reason))
    }
  }

  doubts
}

// Whether an entry was timed at each change and the finish, and nowhere else.
fn has_one_time_per_leg(event: Event, stretches: [Stretch]) -> Bool {
  stretches.last()?.ends_at_finish == true
    and stretches.all(
      stretch => event.begins_leg(stretch.first) and stretch.is_like(event, stretch.last)
    )
}
