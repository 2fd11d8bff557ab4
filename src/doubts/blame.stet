// Chooses the walls whose times explain the odd stretches beside them.
part blame_rules

import ../event { Event }
import ../pace { Stretch }
import ./comparison {
  Comparison, are_far_apart, are_judged_by_each_other, can_both_be_believable, cancel_closely,
  cancel_out, compare, evens_out, leftover,
}

// What looking at both sides of each wall showed about the time that ends a stretch.
pub type Finding =
  | unexplained
  | too_late
  | too_early
  | either(other: Int)  // this time is wrong, or the one that ends the other stretch
  | cleared             // a wrong time at the start of the stretch explains it

// Returns a finding for each stretch, and corrects the paces on both sides of a wrong time.
pub fn examine_walls(event: Event, edit stretches: List<Stretch>) -> List<Finding> {
  proved require are_joined(stretches)
  claim result.size == stretches.size, only_paces_differ(stretches, old stretches)
  claim clears_only_after_blame(result)
  claim settles_a_wrong_change(result, event, old stretches)
  claim settles_a_disputed_finish(result, event, old stretches)

  var findings = List.filled(stretches.size, Finding.unexplained)
  walls = walls_by_suspicion(event, stretches)
  for tried, at in walls {
    invariant clears_only_after_blame(findings)

    // Until a wall is blamed, each is judged by the paces as they were recorded.
    invariant (identical(stretches, old stretches)
        and every one in findings { one is :unexplained })
      or (tried > 0 and settles_a_disputed_finish(findings, event, old stretches))
    invariant if walls[..tried].has(stretches.size - 2) {
      settles_a_disputed_finish(findings, event, old stretches)
    }

    invariant if tried > 0 { settles_a_wrong_change(findings, event, old stretches) }

    if findings[at] is not :unexplained or findings[at + 1] is not :unexplained { continue }
    finding = examine_wall(event, stretches, at)
    if finding is :unexplained { continue }
    findings[at] = finding
    findings[at + 1] = if finding is :either(_) { :either(at) } else { :cleared }
    correct_paces(event, edit stretches, at)
  }

  findings
}

fn examine_wall(event: Event, stretches: List<Stretch>, at: Int) -> Finding {
  proved require are_joined(stretches)
  claim result is not :cleared
  claim if is_wrong_change(event, stretches, at) { result is :too_late | :too_early }
  claim if at == stretches.size - 2 and is_finish_in_dispute(event, stretches) {
    result is :either(_)
  }

  (before, after) = compare_sides(event, stretches, at)
  if is_confusable_with_finish(event, stretches, at) and (before.is_odd() or after.is_odd()) {
    return :either(at + 1)
  }

  if not change_explains_both_sides(event, stretches, at, before, after) {
    if not wall_explains(event, before, after) { return :unexplained }
    if could_be_the_finish(before, after) { return :either(at + 1) }
  }

  if before.excess() > after.excess() { :too_late } else { :too_early }
}

// The stretches that are judged by these two shouldn't look odd on their account. But only a wrong
// change may clear the finish in that way.
fn correct_paces(event: Event, edit stretches: List<Stretch>, at: Int) {
  claim only_paces_differ(stretches, old stretches)

  is_change = ends_at_change(event, stretches[at])
  if not is_change and is_confusable_with_finish(event, stretches, at + 1) { return }

  // The rest of a swimmer's own lengths are a better guide than teammates or other strokes.
  (before, after) = compare_sides(event, stretches, at)
  for (side, beyond, comparison) in [(at, at - 1, before), (at + 1, at + 2, after)] {
    stretches[side].pace = if is_change
        and continues_to_missed_change(event, stretches, side, beyond) {
      stretches[beyond].pace
    } else {
      comparison.usual_pace()
    }
  }
}

// Lists the walls between stretches, each as the stretch that it ends. A wrong time casts suspicion
// on the walls next to it, so the clearest case goes first. Two stretches that are judged by each
// other go last, since their errors seem to cancel whichever time is wrong.
fn walls_by_suspicion(event: Event, stretches: List<Stretch>) -> List<Int> {
  proved require are_joined(stretches)
  claim every at in result { 0 <= at < stretches.size - 1 }
  claim every at in 0..stretches.size - 1 { result.has(at) }
  claim every at in 0..stretches.size - 1 {
    if is_odd_change(event, stretches, at) { is_odd_change(event, stretches, result[0]) }
  }

  lowest_first(List.filled_by(stretches.size - 1, at => suspicion(event, stretches, at)))
}

// Returns the positions of the keys, in the keys' order.
fn lowest_first(keys: [(Int, F64)]) -> List<Int> {
  claim is_permutation(result, range_list(0, keys.size))
  claim every key in keys {
    if identical(key, (0, 0.0)) { keys[result[0]].0 <= 0 }
  }

  positions = List.filled_by(keys.size, at => at)
  positions.sorted_by(at => keys[at])
}

fn suspicion(event: Event, stretches: List<Stretch>, at: Int) -> (Int, F64) {
  proved require 0 <= at < stretches.size - 1 and stretches[at + 1].first == stretches[at].last + 1
  claim if is_odd_change(event, stretches, at) { identical(result, (0, 0.0)) } else { result.0 > 0 }

  (before, after) = compare_sides(event, stretches, at)
  are_both_odd = before.is_odd() and after.is_odd()
  if are_judged_by_each_other(event, before, after) { return (4, 0.0) }
  if are_both_odd and ends_at_change(event, before.stretch) { return (0, 0.0) }
  if change_explains_both_sides(event, stretches, at, before, after) { return (1, 0.0) }
  if are_both_odd { (2, 0.0) } else { (3, leftover(before, after)) }
}

// Whether the swimmer or the stroke changes after a stretch, which mustn't end at the finish.
fn ends_at_change(event: Event, stretch: Stretch) -> Bool {
  not pace.is_alike(event, stretch.last, stretch.last + 1)
}

// Whether a stretch ends at a change that has something odd on each side, and another time there
// would make both the stretches beside it believable.
fn change_explains_both_sides(
  event: Event,
  stretches: [Stretch],
  at: Int,
  before: Comparison,
  after: Comparison,
) -> Bool {
  ends_at_change(event, before.stretch)
    and (before.is_odd() or is_odd_across_missed_change(event, stretches, at, at - 1))
    and (after.is_odd() or is_odd_across_missed_change(event, stretches, at + 1, at + 2))
    and can_both_be_believable(event, before, after)
}

// A swimmer's only stretch is judged by teammates or other strokes, which can hide a mistake. It
// then shows against the stretch that holds the rest of their lengths.
fn is_odd_across_missed_change(event: Event, stretches: [Stretch], side: Int, beyond: Int) -> Bool {
  continues_to_missed_change(event, stretches, side, beyond)
    and (compare(event, stretches, beyond).is_odd()
      or are_far_apart(stretches[side].pace, stretches[beyond].pace))
}

// Whether `side` is one swimmer's in one stroke, and those lengths carry on into its neighbor
// `beyond`, which spans a missed change.
fn continues_to_missed_change(event: Event, stretches: [Stretch], side: Int, beyond: Int) -> Bool {
  own = stretches[side]
  rest = stretches.get(beyond) else return false
  own.is_like(event, own.last)
    and not ends_at_change(event, stretches[min(side, beyond)])
    and not rest.is_like(event, own.last)
}

// Whether a stretch ends at the last time before the finish, with no third stretch to show which of
// the two is wrong. If both times are one swimmer's in one stroke, the third has to be too.
fn is_confusable_with_finish(event: Event, stretches: [Stretch], at: Int) -> Bool {
  if stretches.get(at + 1)?.ends_at_finish != true { return false }
  finish = stretches[at + 1].last
  third = stretches.get(at - 1) else return true
  pace.is_alike(event, stretches[at].last, finish) and not third.is_like(event, finish)
}

// If only the last stretch is odd, a wrong finish explains that too. Only a swimmer's own lengths
// can rule it out, by showing that the stretch before is off by nearly as much.
fn could_be_the_finish(before: Comparison, after: Comparison) -> Bool {
  after.stretch.ends_at_finish
    and not before.is_odd()
    and not (before.is_like_for_like and cancel_closely(before, after))
}

// Whether two stretches look as if the time at the wall between them is wrong.
fn wall_explains(event: Event, before: Comparison, after: Comparison) -> Bool {
  if are_judged_by_each_other(event, before, after) { return cancel_out(before, after) }

  is_correctable = can_both_be_believable(event, before, after)
  if is_correctable and before.is_odd() and after.is_odd() { return true }
  if is_correctable and is_blurred_change(event, before, after) and are_set_apart(before, after) {
    return true
  }

  if not cancel_out(before, after) { return false }
  if not before.is_disputed() and not after.is_disputed() { return true }

  // Another of the odd side's times could explain it too, so this wall has to explain it better.
  is_correctable and evens_out(before, after) and not could_be_chance(before, after)
}

// Whether a change looks wrong by one swimmer's own pace, and has a missed wall on its other side.
// The error on that side is then too rough a guess to be expected to cancel.
fn is_blurred_change(event: Event, before: Comparison, after: Comparison) -> Bool {
  ends_at_change(event, before.stretch)
    and [(before, after), (after, before)].any(
      ((side, other)) => side.is_like_for_like and side.is_odd() and other.stretch.lengths() > 1
    )
}

// Whether it's the time between two sides that leaves them further apart than teammates or strokes
// can be. No other time moves both the stretches beside it and their swimmers' overall paces.
fn are_set_apart(a: Comparison, b: Comparison) -> Bool {
  are_far_apart(a.stretch.pace, b.stretch.pace)
    and are_far_apart(a.overall_pace(), b.overall_pace())
    and not are_far_apart(a.usual_pace(), b.usual_pace())
}

// A teammate or a stroke may just be slower, which cancels a mistake roughly but seldom closely.
fn could_be_chance(a: Comparison, b: Comparison) -> Bool {
  not (a.is_like_for_like and b.is_like_for_like) and not cancel_closely(a, b)
}

fn compare_sides(event: Event, stretches: [Stretch], at: Int) -> (Comparison, Comparison) {
  (compare(event, stretches, at), compare(event, stretches, at + 1))
}
