// Spots recorded times that are impossible or hard to believe. They're reported and never changed.
// The rules apply in this order, and a time is only doubted for the first reason that fits.
//
// 1. `blame` picks the walls that explain the odd stretches beside them.
// 2. Any other stretch has its end doubted if it's impossible (`speeds`) or odd (`comparison`).
// 3. A time is doubted if it's impossible from the latest time with no doubt (`speeds`).
// 4. If no time is doubted yet, `uneven_legs` looks at a team with one time to a swimmer.
//
// `takeovers` judges each takeover by itself, and `wording` has the text of every warning.
part doubt_rules, proofs/doubts

import ./doubts/blame { Finding, are_joined, only_paces_differ }
import ./doubts/comparison { compare }
import ./doubts/speeds
import ./doubts/takeovers
import ./doubts/uneven_legs
import ./doubts/wording
import ./entry { Entry }
import ./event { Event, Pool }
import ./pace { Stretch }

// A doubt is about the takeover that begins a length, or the touch that ends it.
pub type Subject = takeover | touch
pub data Doubt { length: Int, subject: Subject, message: Text }

// A doubt about the time that ends a stretch.
pub fn about_touch(event: Event, stretch: Stretch, reason: Str) -> Doubt {
  message = "{wording.reading(event, stretch)} {reason}"
  Doubt { length: stretch.last, subject: :touch, message }
}

pub fn find(event: Event, entry: Entry) -> List<Doubt> {
  claim blames_no_estimate(result, entry)
  claim catches_impossible_speeds(result, entry, event.pool)
  claim catches_a_wrong_change(result, event, pace.stretches(event, entry.times))
  claim catches_a_disputed_finish(result, event, pace.stretches(event, entry.times))

  var stretches = pace.stretches(event, entry.times)
  spec recorded = stretches
  findings = blame.examine_walls(event, edit stretches)
  var touches = about_stretches(event, stretches, findings)
  proof paces_dont_affect_reach(stretches, recorded, event.pool)
  proof runs_cover_every_span(touches, stretches, entry, event.pool)
  proof findings_reach_the_doubts(touches, findings, event, recorded)

  if touches.is_empty() { touches = uneven_legs.find(event, stretches) }

  spec unsorted = touches
  all = (takeovers.find(event, entry) + touches).sorted_by(doubt => doubt.length)

  // Neither the takeovers nor the sort changes which walls are blamed.
  prove every wall: Int { blames(all, wall) == blames(unsorted, wall) }
  all
}

fn about_stretches(event: Event, stretches: [Stretch], findings: [Finding]) -> List<Doubt> {
  proved require are_joined(stretches), findings.size == stretches.size
  claim every doubt in result {
    any stretch in stretches { doubt.length == stretch.last }
  }

  claim every n in 0..stretches.size { reports(result, findings[n], stretches, n, event.pool) }
  claim catches_impossible_runs(result, stretches, stretches.size, event.pool)

  // `since` is the stretch that follows the latest time with no doubt.
  var doubts = List<Doubt>(), since = 0
  for at, stretch in stretches {
    invariant every doubt in doubts {
      any n in 0..at { doubt.length == stretches[n].last }
    }

    invariant every n in 0..at { stretches[n].last < pace.lengths_before(stretches, at) }
    invariant 0 <= since <= at, every n in since..at { blames(doubts, stretches[n].last) }
    invariant since == 0 or not blames(doubts, stretches[since - 1].last)
    invariant catches_impossible_runs(doubts, stretches, at, event.pool)

    proof possible_runs_add_up(stretches, since, at, event.pool)
    reason = reason_for(findings[at], event, stretches, at)
      else speeds.impossibility(event.pool, stretches[since], stretch)
    if reason is some(words) {
      doubts.push(about_touch(event, stretch, words))
    } else {
      since = at + 1
    }
  }

  doubts
}

fn reason_for(finding: Finding, event: Event, stretches: [Stretch], at: Int) -> Text? {
  match finding {
    :too_late => wording.off_between_walls(is_late: true)
    :too_early => wording.off_between_walls(is_late: false)
    :either(other) => wording.disagrees_with(event, stretches[other])
    :unexplained => speeds.impossibility(event.pool, stretches[at], stretches[at])
      else oddity(event, stretches, at)
    :cleared => none
  }
}

fn oddity(event: Event, stretches: [Stretch], at: Int) -> Text? {
  compared = compare(event, stretches, at)
  if compared.is_odd() { wording.odd_pace(event.pool, stretches[at], compared.usual) } else { none }
}
