// Doubts a relay swimmer who left the block too early or too late.
import ../doubts { Doubt }
import ../entry { Entry, Takeover }
import ../event { Event }
import ../stopwatch { Time }
import ./wording

// In hundredths. Officials allow a takeover to read 0.03 s early.
const earliest = 3
const slowest = 200

pub fn is_slow(wait: Time) -> Bool { wait > slowest }

pub fn find(event: Event, entry: Entry) -> List<Doubt> {
  claim every doubt in result { doubt.subject is :takeover }

  var doubts = List<Doubt>()
  for number, leg in entry.legs {
    if leg.takeover is some(takeover) and objection(takeover) is some(message) {
      doubts.push(Doubt { length: event.first_length_of(number), subject: :takeover, message })
    }
  }

  doubts
}

fn objection(takeover: Takeover) -> Text? {
  match takeover {
    :before_touch(lead) if lead > earliest => wording.left_early(lead)
    :after_touch(delay) if is_slow(delay) => wording.waited(delay)
    else => none
  }
}
