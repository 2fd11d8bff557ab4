// Chooses the walls whose times explain the odd stretches beside them. `classify` sorts out how
// suspicious each wall is, which decides the order of the walls and the rule that each is held to
// in `is_to_blame`. A wall is named by the stretch that it ends, and `at` is that stretch's
// position.
part blame_rules

import ../event { Event }
import ../pace { Stretch }
import ./comparison {
  Comparison, are_far_apart, are_judged_by_each_other, can_both_be_believable, cancel_closely,
  cancel_out, compare, evens_out, leftover,
}

// What looking at both sides of each wall showed about the time that ends a stretch.
pub type Finding =
  | unexplained
  | too_late
  | too_early
  | either(other: Int)  // this time is wrong, or the one that ends the other stretch
  | cleared             // a wrong time at the start of the stretch explains it

// How the stretches beside a wall point to its time. The clearest case comes first.
type Suspicion =
  | odd_change     // a change of swimmer or stroke, with both sides odd
  | masked_change  // the same, but a side is only seen to be odd across a missed change
  | odd_turn       // any other wall with both sides odd
  | one_sided      // one side is odd, or neither
  | circular       // each side is judged by the other, so errors cancel whichever time is wrong

// Returns a finding for each stretch, and corrects the paces on both sides of a wrong time.
pub fn examine_walls(event: Event, edit stretches: List<Stretch>) -> List<Finding> {
  proved require are_joined(stretches)
  claim result.size == stretches.size, only_paces_differ(stretches, old stretches)
  claim clears_only_after_blame(result)
  claim settles_a_wrong_change(result, event, old stretches)
  claim settles_a_disputed_finish(result, event, old stretches)

  var findings = List.filled(stretches.size, Finding.unexplained)
  walls = walls_by_suspicion(event, stretches)
  for tried, at in walls {
    invariant clears_only_after_blame(findings)

    // Until a wall is blamed, each is judged by the paces as they were recorded.
    invariant (identical(stretches, old stretches)
        and every one in findings { one is :unexplained })
      or (tried > 0 and settles_a_disputed_finish(findings, event, old stretches))
    invariant if walls[..tried].has(stretches.size - 2) {
      settles_a_disputed_finish(findings, event, old stretches)
    }

    invariant if tried > 0 { settles_a_wrong_change(findings, event, old stretches) }

    if findings[at] is not :unexplained or findings[at + 1] is not :unexplained { continue }
    finding = examine_wall(event, stretches, at)
    if finding is :unexplained { continue }
    findings[at] = finding
    findings[at + 1] = if finding is :either(_) { :either(at) } else { :cleared }
    correct_paces(event, edit stretches, at)
  }

  findings
}

// Lists the walls between stretches. A wrong time casts suspicion on the walls next to it, so the
// clearest case goes first. Among one-sided walls, that's the one whose errors cancel most closely.
fn walls_by_suspicion(event: Event, stretches: List<Stretch>) -> List<Int> {
  proved require are_joined(stretches)
  claim every at in result { 0 <= at < stretches.size - 1 }
  claim every at in 0..stretches.size - 1 { result.has(at) }
  claim every at in 0..stretches.size - 1 {
    if is_odd_change(event, stretches, at) { is_odd_change(event, stretches, result[0]) }
  }

  clearest_first(List.filled_by(stretches.size - 1, at => rank(event, stretches, at)))
}

type Rank { suspicion: Suspicion, tiebreak: F64 }

fn rank(event: Event, stretches: List<Stretch>, at: Int) -> Rank {
  proved require 0 <= at < stretches.size - 1 and stretches[at + 1].first == stretches[at].last + 1
  claim (result.suspicion is :odd_change) == is_odd_change(event, stretches, at)

  (before, after) = compare_sides(event, stretches, at)
  suspicion = classify(event, stretches, at, before, after)
  Rank { suspicion, tiebreak: if suspicion is :one_sided { leftover(before, after) } else { 0.0 } }
}

// Returns the positions of the ranks, in the ranks' order.
fn clearest_first(ranks: [Rank]) -> List<Int> {
  claim is_permutation(result, range_list(0, ranks.size))
  claim every other in ranks { Int(ranks[result[0]].suspicion) <= Int(other.suspicion) }

  // Sorting twice keeps the claim true whatever the floats are, which one sort by a pair wouldn't.
  var positions = List.filled_by(ranks.size, at => at)
  positions.sort_by(at => ranks[at].tiebreak)
  positions.sort_by(at => Int(ranks[at].suspicion))
  positions
}

fn classify(
  event: Event,
  stretches: [Stretch],
  at: Int,
  before: Comparison,
  after: Comparison,
) -> Suspicion {
  if are_judged_by_each_other(event, before, after) { return :circular }

  is_change = ends_at_change(event, before.stretch)
  if before.is_odd() and after.is_odd() {
    return if is_change { :odd_change } else { :odd_turn }
  }

  // This is weaker evidence, so it only counts if another time would make both sides believable.
  is_masked = is_change
    and (before.is_odd() or is_odd_across_missed_change(event, stretches, at, at - 1))
    and (after.is_odd() or is_odd_across_missed_change(event, stretches, at + 1, at + 2))
    and can_both_be_believable(event, before, after)
  if is_masked { :masked_change } else { :one_sided }
}

fn examine_wall(event: Event, stretches: List<Stretch>, at: Int) -> Finding {
  proved require are_joined(stretches)
  claim result is not :cleared
  claim if is_wrong_change(event, stretches, at) { result is :too_late | :too_early }
  claim if at == stretches.size - 2 and is_finish_in_dispute(event, stretches) {
    result is :either(_)
  }

  (before, after) = compare_sides(event, stretches, at)
  if is_confusable_with_finish(event, stretches, at) and (before.is_odd() or after.is_odd()) {
    return :either(at + 1)
  }

  suspicion = classify(event, stretches, at, before, after)
  if not is_to_blame(suspicion, event, before, after) { return :unexplained }
  if suspicion is :one_sided and could_be_the_finish(before, after) { return :either(at + 1) }
  if before.excess() > after.excess() { :too_late } else { :too_early }
}

// Whether a wrong time at the wall between two stretches explains how they both look.
fn is_to_blame(suspicion: Suspicion, event: Event, before: Comparison, after: Comparison) -> Bool {
  match suspicion {
    :odd_change | :odd_turn =>
      can_both_be_believable(event, before, after) or errors_cancel_here(event, before, after)
    :masked_change => true
    :one_sided => is_lopsided_change_by_missed_wall(event, before, after)
      or errors_cancel_here(event, before, after)
    :circular => cancel_out(before, after)
  }
}

fn errors_cancel_here(event: Event, before: Comparison, after: Comparison) -> Bool {
  if not cancel_out(before, after) { return false }
  if not before.is_disputed() and not after.is_disputed() { return true }

  // Another of the odd side's times could explain it too, so this wall has to explain it better.
  can_both_be_believable(event, before, after)
    and evens_out(before, after)
    and not could_be_chance(before, after)
}

// A teammate or a stroke may just be slower, which cancels a mistake roughly but seldom closely.
fn could_be_chance(a: Comparison, b: Comparison) -> Bool {
  not (a.is_like_for_like and b.is_like_for_like) and not cancel_closely(a, b)
}

// A change may look wrong by one swimmer's own pace, and have a missed wall on its other side. The
// error there is too rough a guess to be expected to cancel. So it's enough that this time is what
// leaves the two sides further apart than teammates or strokes can be.
fn is_lopsided_change_by_missed_wall(event: Event, before: Comparison, after: Comparison) -> Bool {
  ends_at_change(event, before.stretch)
    and [(before, after), (after, before)].any(
      ((side, other)) => side.is_like_for_like and side.is_odd() and other.stretch.lengths() > 1
    )
    and are_far_apart_until_corrected(before, after)
    and can_both_be_believable(event, before, after)
}

// Only the time between two stretches moves both their paces and their swimmers' overall paces.
fn are_far_apart_until_corrected(a: Comparison, b: Comparison) -> Bool {
  are_far_apart(a.stretch.pace, b.stretch.pace)
    and are_far_apart(a.overall_pace(), b.overall_pace())
    and not are_far_apart(a.usual_pace(), b.usual_pace())
}

// Whether a stretch ends at the last time before the finish, with no third stretch to show which of
// the two is wrong. If both times are one swimmer's in one stroke, the third has to be too.
fn is_confusable_with_finish(event: Event, stretches: [Stretch], at: Int) -> Bool {
  if stretches.get(at + 1)?.ends_at_finish != true { return false }
  finish = stretches[at + 1].last
  third = stretches.get(at - 1) else return true
  pace.is_alike(event, stretches[at].last, finish) and not third.is_like(event, finish)
}

// If only the last stretch is odd, a wrong finish explains that too. Only a swimmer's own lengths
// can rule it out, by showing that the stretch before is off by nearly as much.
fn could_be_the_finish(before: Comparison, after: Comparison) -> Bool {
  after.stretch.ends_at_finish
    and not before.is_odd()
    and not (before.is_like_for_like and cancel_closely(before, after))
}

// The stretches that are judged by these two shouldn't look odd on their account. But only a wrong
// change may clear the finish in that way.
fn correct_paces(event: Event, edit stretches: List<Stretch>, at: Int) {
  claim only_paces_differ(stretches, old stretches)

  is_change = ends_at_change(event, stretches[at])
  if not is_change and is_confusable_with_finish(event, stretches, at + 1) { return }

  // The rest of a swimmer's own lengths are a better guide than teammates or other strokes.
  (before, after) = compare_sides(event, stretches, at)
  for (side, beyond, comparison) in [(at, at - 1, before), (at + 1, at + 2, after)] {
    stretches[side].pace = if is_change
        and continues_to_missed_change(event, stretches, side, beyond) {
      stretches[beyond].pace
    } else {
      comparison.usual_pace()
    }
  }
}

// A swimmer's only stretch is judged by teammates or other strokes, which can hide a mistake. It
// then shows against the stretch that holds the rest of their lengths.
fn is_odd_across_missed_change(event: Event, stretches: [Stretch], side: Int, beyond: Int) -> Bool {
  continues_to_missed_change(event, stretches, side, beyond)
    and (compare(event, stretches, beyond).is_odd()
      or are_far_apart(stretches[side].pace, stretches[beyond].pace))
}

// Whether `side` is one swimmer's in one stroke, and those lengths carry on into its neighbor
// `beyond`, which spans a missed change.
fn continues_to_missed_change(event: Event, stretches: [Stretch], side: Int, beyond: Int) -> Bool {
  own = stretches[side]
  rest = stretches.get(beyond) else return false
  own.is_like(event, own.last)
    and not ends_at_change(event, stretches[min(side, beyond)])
    and not rest.is_like(event, own.last)
}

// Whether the swimmer or the stroke changes after a stretch, which mustn't end at the finish.
fn ends_at_change(event: Event, stretch: Stretch) -> Bool {
  not pace.is_alike(event, stretch.last, stretch.last + 1)
}

fn compare_sides(event: Event, stretches: [Stretch], at: Int) -> (Comparison, Comparison) {
  (compare(event, stretches, at), compare(event, stretches, at + 1))
}
