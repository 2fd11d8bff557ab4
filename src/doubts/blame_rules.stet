// What `examine_walls` is proved to find. These are the terms of its claims.
part of blame

pub spec fn are_joined(stretches: [Stretch]) -> Bool {
  every at, stretch in stretches {
    stretch.first == pace.lengths_before(stretches, at)
      and stretch.first <= stretch.last
      and (at == 0 or stretch.start == stretches[at - 1].end)
  }
}

pub spec fn only_paces_differ(a: [Stretch], b: [Stretch]) -> Bool {
  a.size == b.size and every n in 0..a.size { identical(a[n], Stretch { ..b[n], pace: a[n].pace }) }
}

pub spec fn Finding.is_blamed(self) -> Bool { self is :too_late | :too_early | :either(_) }

pub spec fn clears_only_after_blame(findings: [Finding]) -> Bool {
  every at, finding in findings {
    if finding is :cleared { at > 0 and findings[at - 1].is_blamed() }
  }
}

// Whether the stretch at `at` ends at a change, and both it and the next look odd.
spec fn is_odd_change(event: Event, stretches: List<Stretch>, at: Int) -> Bool {
  opaque
  0 <= at < stretches.size - 1
    and compare(event, stretches, at).is_odd()
    and compare(event, stretches, at + 1).is_odd()
    and not pace.is_alike(event, stretches[at].last, stretches[at + 1].first)
}

// The only change that's odd on both sides, if another time there would make both believable.
pub spec fn is_wrong_change(event: Event, stretches: List<Stretch>, at: Int) -> Bool {
  is_odd_change(event, stretches, at)
    and (every other in 0..stretches.size {
      other == at or not is_odd_change(event, stretches, other)
    })
    and not is_confusable_with_finish(event, stretches, at)
    and can_both_be_believable(
      event,
      compare(event, stretches, at),
      compare(event, stretches, at + 1),
    )
}

pub spec fn settles_a_wrong_change(
  findings: [Finding],
  event: Event,
  stretches: List<Stretch>,
) -> Bool {
  every at in 0..findings.size - 1 {
    if is_wrong_change(event, stretches, at) { findings[at + 1] is :cleared }
  }
}

// Whether the last two times disagree, with no third to show which is wrong.
pub spec fn is_finish_in_dispute(event: Event, stretches: List<Stretch>) -> Bool {
  opaque
  at = stretches.size - 2
  at >= 0
    and is_confusable_with_finish(event, stretches, at)
    and (compare(event, stretches, at).is_odd() or compare(event, stretches, at + 1).is_odd())
}

pub spec fn settles_a_disputed_finish(
  findings: [Finding],
  event: Event,
  stretches: List<Stretch>,
) -> Bool {
  at = findings.size - 2
  if at >= 0 and is_finish_in_dispute(event, stretches) {
    (findings[at].is_blamed() and findings[at + 1].is_blamed())
      or any earlier in 0..at { findings[earlier].is_blamed() }
  }
}
