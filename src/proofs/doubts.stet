// Carries the rules in doubt_rules.stet from the findings to the doubts.
part of doubts

spec fn Finding.is_blamed(self) -> Bool { self is :too_late | :too_early | :either(_) }

spec fn reports(doubts: [Doubt], finding: Finding, stretch: Stretch, pool: Pool) -> Bool {
  if finding is not :unexplained { return blames(doubts, stretch.last) == finding.is_blamed() }
  if is_impossible(stretch, pool) { blames(doubts, stretch.last) }
}

spec fn clears_only_after_blame(findings: [Finding]) -> Bool {
  every at, finding in findings {
    if finding is :cleared { at > 0 and findings[at - 1].is_blamed() }
  }
}

spec fn settles_a_wrong_change(
  findings: [Finding],
  event: Event,
  stretches: List<Stretch>,
) -> Bool {
  every at in 0..findings.size - 1 {
    if is_wrong_change(event, stretches, at) { findings[at + 1] is :cleared }
  }
}

spec fn settles_a_disputed_finish(
  findings: [Finding],
  event: Event,
  stretches: List<Stretch>,
) -> Bool {
  at = findings.size - 2
  if at >= 0 and is_finish_in_dispute(event, stretches) {
    (findings[at].is_blamed() and findings[at + 1].is_blamed())
      or any earlier in 0..at { findings[earlier].is_blamed() }
  }
}

spec fn are_joined(stretches: [Stretch]) -> Bool {
  every at, stretch in stretches {
    stretch.first == pace.lengths_before(stretches, at) and stretch.first <= stretch.last
  }
}

spec fn only_paces_differ(a: [Stretch], b: [Stretch]) -> Bool {
  a.size == b.size and every n in 0..a.size { identical(a[n], Stretch { ..b[n], pace: a[n].pace }) }
}

proof fn findings_reach_the_doubts(
  doubts: [Doubt],
  findings: [Finding],
  event: Event,
  stretches: List<Stretch>,
) {
  require are_joined(stretches), findings.size == stretches.size, clears_only_after_blame(findings)
  require every n, stretch in stretches { reports(doubts, findings[n], stretch, event.pool) }

  claim if settles_a_wrong_change(findings, event, stretches) {
    catches_a_wrong_change(doubts, event, stretches)
  }

  claim if settles_a_disputed_finish(findings, event, stretches) {
    catches_a_disputed_finish(doubts, event, stretches)
  }

  joined_stretches_are_in_order(stretches)
}

proof fn joined_stretches_are_in_order(stretches: [Stretch]) {
  require are_joined(stretches)

  claim every b in 0..stretches.size {
    every a in 0..b { stretches[a].last < stretches[b].last }
  }
}
