# Notes

## Rules that must always hold
1. A swimmer touches each wall at exactly the time that I recorded.
2. Nobody drifts backward within a length.
3. Equal finishing times share a place, and a faster time always beats a slower one, unless it was disqualified.
4. An estimated time is marked wherever I see it, and a recorded time is never shown as an estimate.
5. An estimate never wins a place, costs anyone a place or breaks the record.
6. A time that can't be right is pointed out to me, and never silently changed.
7. When one wrong time at a change of swimmer or stroke explains the odd lengths on both sides of it, that time is pointed out, and its neighbors aren't, even if another change was missed.
8. When either the finish or the time before it is wrong, and the sheet can't tell which, the finish is marked, in the text and in the replay. But a last change that's only doubted for the uneven legs beside it is a case of rule 7.
9. An entry with no recorded time is never given a time, a place or a record, and changes nobody else's times, marks, place or gap, live or final.
10. A sheet gives the same result, replay and messages, whichever line endings it has.
11. A name never covers a time or its mark.
12. A DQ, DNF or DNS never gets a final place or a record, and changes nobody else's final place, gap or remark.
13. Nobody is given a time at a wall they didn't reach, or drawn beyond the last one they did.
14. A placed team's leg times add up exactly to its time in the result.
15. A leg's time never looks clean when a wall in it, or at either end, is doubtful.
16. A wait of over 2 s on the block is never estimated as swimming.

## Other rules
These add to SPEC.md and README.md.

### The sheet and the command
- Times have at most two decimals and are under 24 hours. A pool is 1 to 1000 m or yd long, and `--speed` is 0.1 to 100.
- A sheet is refused if its recorded times don't leave each length a hundredth on top of any takeover, if a missed finish would be estimated at 24 hours or more, or if only the record has a time.
- Relay legs of different distances can't be entered.
- `team Rays DQ` and `team Rays: DQ late` are refused, and so is a word with punctuation, such as `DQ:`. Anywhere else in a name, a heat, the title or a reason, the three words are just text.
- A reason that's a takeover and times is refused, as in `DNF +0.30 47.00`. A signed number alone is a reason, as in `DQ -0.08`.
- A takeover on an entry's first swimmer is refused, even with no wall after it. An early one disqualifies nobody, and is drawn as leaving at the touch. A DQ or DNF with no recorded time has its takeovers ignored.
- `--out` can't be the sheet.
- `--legs` with `--results` is refused before the sheet is read. A mistake in the sheet is reported before `--legs` is refused for needing a relay, and that refusal comes with no warnings.
- Warnings of untimed entries come before those of doubtful times. An untimed team's gives the `team` line.

### Estimates and doubts
A stretch is the swim from the start or a recorded time to the next recorded time. A change is of swimmer or stroke. A DNF's last wall stands in for the finish.

- **The usual pace,** for both estimates and doubts, is the median of the three stretches on each side. For estimates alone, it's judged as if takeovers of over 2 s had taken no time, and the two stretches beside a time that looks too late or too early for its walls count at the pace of both together.
- **A stretch's takeovers** are set aside before its time is shared out, if one of them is over 2 s or would use up the whole of an estimated length.
- **An impossible speed** is looked for in each stretch, and in the swim since the start or the latest unmarked time.
- **Which wall is blamed.** An odd stretch is put down to the time at its end, unless a wall beside it explains both that wall's sides. Walls are tried in this order:
  1. A change that's odd on both sides.
  2. A change that's only odd on both sides across a missed change. Where that leaves a swimmer or stroke one stretch of their own, it counts as odd if the stretch across the missed change is, or if their paces are over 1.6 times apart.
  3. Any other wall that's odd on both sides.
  4. A wall that's odd on one side, beginning with the one whose errors cancel most closely.
  5. The wall between a swimmer's only two stretches in a stroke, however odd they are.

  The first three kinds are blamed if another time there would make both sides believable. Any kind is blamed if the errors on its sides cancel to within half of the larger. But if an odd side is one of its swimmer's only two stretches, the wall between those two is preferred, unless correcting this one makes both sides believable and brings their paces closer, and against teammates or other strokes the errors cancel to within a quarter.

  The errors needn't cancel at a change that's odd by one swimmer's own pace and has a missed wall on its other side. It's enough that correcting it makes both sides believable, and brings paces that were over 1.6 times apart within that.
- **The last two times** are both marked, as rule 8 asks, also when they disagree in an entry that has just two, even if the first is at a change, or when the last swimmer has three and the change before them was missed. If the first of those three looks wrong, that one is marked with the finish.
  - If only the last stretch is odd, the time before the finish is blamed alone when its swimmer's own lengths show that the errors cancel to within a quarter. If they only cancel to within half, or it's judged by teammates or other strokes, both are marked.
  - A wrong last change clears the finish even when the swimmer before it has only one stretch, if their errors cancel that closely and correcting it evens out the team.
- **Uneven legs** are timed from touch to touch, with any takeover, and every change that meets the rule is marked. It also covers a relay record's own splits, and a DNF with three or more legs timed, the last perhaps in part.

### The result and the replay
- The heading gives the pool's exact size. The event and the walls are named to the nearest whole meter or yard, so three lengths of 33.33 m are 100 m.
- Lanes are in the sheet's order. After a tie the next place is skipped, as in 1, 2, 2, 4.
- Only a winner is said to set a new record. The record's line is dashed while it heads for an estimated wall.
- A live gap is how long ago the leader was at that spot, to a tenth. A live place has a `~` while the swimmer's own position rests on an estimate, and a gap also has one if the leader's did at that spot.
- A swimmer whose finish was missed is in the live standings until that finish, and then drops to the bottom.
- Beside the pool, a team has who is in the water below its name, from their teammate's touch, even if they stopped before their first wall. An untimed team has its heat there.
- A lane shows its DQ, DNF or DNS in the middle of the pool. On the board, that remark begins in the gap's column.
- A name ends 8 pixels or more before what's to its right. Beside the pool, that's the lane's widest time at that wall, or else the pool. On the board it's the heat, or else the strip of lengths. The title and the record's caption end before the clock.
- The replay waits 1.5 s, holds the result for 8 s and repeats. The clock and standings change at each touch and each tenth of a second, or less often in a race of over 20 minutes.
