// Carries the rules in doubt_rules.stet from the findings to the doubts.
part of doubts

spec fn reports(
  doubts: [Doubt],
  finding: Finding,
  stretches: [Stretch],
  at: Int,
  pool: Pool,
) -> Bool {
  stretch = stretches.get(at) else return false
  if finding.is_blamed() { return blames(doubts, stretch.last) }
  if finding is :cleared
      and at > 0
      and blames(doubts, stretches[at - 1].last)
      and blames(doubts, stretch.last) {
    is_out_of_reach(stretches, at, pool)
  }
}

// A run is any number of stretches in a row. This covers the runs within the first `count`.
spec fn catches_impossible_runs(
  doubts: [Doubt],
  stretches: [Stretch],
  count: Int,
  pool: Pool,
) -> Bool {
  count <= stretches.size and every b in 0..count {
    every a in 0..=b {
      if is_impossible(joined(stretches[a], stretches[b]), pool) {
        (a > 0 and blames(doubts, stretches[a - 1].last)) or blames(doubts, stretches[b].last)
      }
    }
  }
}

proof fn possible_runs_add_up(stretches: [Stretch], b: Int, c: Int, pool: Pool) {
  require are_joined(stretches), 0 <= b <= c < stretches.size

  claim every a in 0..b {
    if is_impossible(joined(stretches[a], stretches[c]), pool) {
      is_impossible(joined(stretches[a], stretches[b - 1]), pool)
        or is_impossible(joined(stretches[b], stretches[c]), pool)
    }
  }
}

proof fn runs_cover_every_span(doubts: [Doubt], stretches: [Stretch], entry: Entry, pool: Pool) {
  require are_joined(stretches), catches_impossible_runs(doubts, stretches, stretches.size, pool)
  require every stretch in stretches { stretch.spans(entry.times) }
  require every wall, time in entry.times {
    time is none or any stretch in stretches { stretch.last == wall }
  }

  claim catches_impossible_speeds(doubts, entry, pool)

  joined_stretches_are_in_order(stretches)
  prove every span: Stretch {
    if span.spans(entry.times) and is_impossible(span, pool) { blames_an_end(doubts, span) }
  } by {
    spec a = 1 + (stretches.find_where(stretch => stretch.last == span.first - 1) else -1)
    spec b = stretches.find_where(stretch => stretch.last == span.last) else -1
    prove is_impossible(joined(stretches[a], stretches[b]), pool)
  }
}

proof fn paces_dont_affect_reach(a: [Stretch], b: [Stretch], pool: Pool) {
  require only_paces_differ(a, b)

  claim every at in 0..a.size { is_out_of_reach(a, at, pool) == is_out_of_reach(b, at, pool) }
}

proof fn findings_reach_the_doubts(
  doubts: [Doubt],
  findings: [Finding],
  event: Event,
  stretches: List<Stretch>,
) {
  require are_joined(stretches),
    findings.size == stretches.size,
    blame.clears_only_after_blame(findings)
  require every n in 0..stretches.size { reports(doubts, findings[n], stretches, n, event.pool) }

  claim if blame.settles_a_wrong_change(findings, event, stretches) {
    catches_a_wrong_change(doubts, event, stretches)
  }

  claim if blame.settles_a_disputed_finish(findings, event, stretches) {
    catches_a_disputed_finish(doubts, event, stretches)
  }

  joined_stretches_are_in_order(stretches)
}

proof fn joined_stretches_are_in_order(stretches: [Stretch]) {
  require are_joined(stretches)

  claim every b in 0..stretches.size {
    every a in 0..b { stretches[a].last < stretches[b].last }
  }
}
