// What `find` is proved to point out. These are the terms of its claims.
part of doubts

pub spec fn blames(doubts: [Doubt], wall: Int) -> Bool {
  any doubt in doubts { doubt.length == wall and doubt.subject is :touch }
}

pub spec fn blames_no_estimate(doubts: [Doubt], entry: Entry) -> Bool {
  every doubt in doubts {
    if doubt.subject is :touch { entry.times.get(doubt.length) is some(some(_)) }
  }
}

// Over 3 m/s or under 0.15 m/s, worked out exactly and without the code's own limits.
pub spec fn is_impossible(stretch: Stretch, pool: Pool) -> Bool {
  micrometers = (stretch.last + 1 - stretch.first) * pool.size
    * if pool.unit is :yard { 9144 } else { 10_000 }
  hundredths = stretch.end - stretch.start
  micrometers > 30_000 * hundredths or micrometers < 1500 * hundredths
}

pub spec fn joined(from: Stretch, to: Stretch) -> Stretch {
  Stretch { ..from, last: to.last, end: to.end }
}

pub spec fn blames_an_end(doubts: [Doubt], stretch: Stretch) -> Bool {
  blames(doubts, stretch.first - 1) or blames(doubts, stretch.last)
}

// The times that are left unmarked could all have been swum, however many marks are between them.
pub spec fn catches_impossible_speeds(doubts: [Doubt], entry: Entry, pool: Pool) -> Bool {
  every stretch: Stretch {
    if stretch.spans(entry.times) and is_impossible(stretch, pool) {
      blames_an_end(doubts, stretch)
    }
  }
}

// Whether the time that ends a stretch is impossible from a time before the one that begins it.
spec fn is_out_of_reach(stretches: [Stretch], at: Int, pool: Pool) -> Bool {
  at < stretches.size and any earlier in 0..at {
    is_impossible(joined(stretches[earlier], stretches[at]), pool)
  }
}

// A wrong change is blamed, and the next recorded time isn't, unless it's impossible anyway.
pub spec fn catches_a_wrong_change(
  doubts: [Doubt],
  event: Event,
  stretches: List<Stretch>,
) -> Bool {
  every at in 0..stretches.size - 1 {
    if blame.is_wrong_change(event, stretches, at) {
      blames(doubts, stretches[at].last)
        and (not blames(doubts, stretches[at + 1].last)
          or is_out_of_reach(stretches, at + 1, event.pool))
    }
  }
}

// Both of those times are blamed, unless an earlier one is.
pub spec fn catches_a_disputed_finish(
  doubts: [Doubt],
  event: Event,
  stretches: List<Stretch>,
) -> Bool {
  if stretches.size >= 2 and blame.is_finish_in_dispute(event, stretches) {
    other = stretches[stretches.size - 2].last
    (blames(doubts, other) and blames(doubts, stretches[stretches.size - 1].last))
      or any doubt in doubts { doubt.subject is :touch and doubt.length < other }
  }
}
