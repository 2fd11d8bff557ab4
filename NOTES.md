# Notes

## Rules that must always hold
1. A swimmer touches each wall at exactly the time that I recorded.
2. Nobody drifts backward within a length.
3. Equal finishing times share a place, and a faster time always beats a slower one, unless it was disqualified.
4. An estimated time is marked wherever I see it, and a recorded time is never shown as an estimate.
5. An estimate never wins a place, costs anyone a place or breaks the record.
6. A time that can't be right is pointed out to me, and never silently changed.
7. When one wrong time at a change of swimmer or stroke explains the odd lengths on both sides of it, that time is pointed out, and its neighbors aren't, even if another change was missed.
8. When either the finish or the time before it is wrong, and the sheet can't tell which, the finish is marked, in the text and in the replay. The exception is where a wrong last change explains both its sides, which is a case of rule 7.
9. An entry with no recorded time is never given a time, a place or a record, and changes nobody else's times, marks, place or gap, live or final.
10. A sheet gives the same result, replay and messages, whichever line endings it has.
11. A name never covers a time or its mark.
12. A DQ, DNF or DNS never gets a final place or a record, and changes nobody else's final place, gap or remark.
13. Nobody is given a time at a wall they didn't reach, or drawn beyond the last one they did.
14. A placed team's leg times add up exactly to its time in the result.
15. A leg's time never looks clean when a wall in it, or at either end, is doubtful.
16. A wait of over 2 s on the block is never estimated as swimming.

## Other rules
- Times have at most two decimals and are under 24 hours. A pool is 1 to 1000 m or yd long, and `--speed` is 0.1 to 100.
- A sheet is refused if a swimmer's times don't increase, nobody has a recorded time (the record doesn't count), the recorded times leave no room for a takeover, or a missed finish would be estimated at 24 hours or more. Each length needs at least a hundredth. `--out` can't be the sheet.
- Relay legs of different distances can't be entered.
- In every rule about estimates and doubts, a DNF's last wall stands in for the finish.
- `team Rays DQ` and `team Rays: DQ late` are refused. Anywhere else in a name, a heat, the title or a reason, the three words are just text.
- A word with punctuation, such as `DQ:`, is refused. So is a reason that's a takeover and times, as in `DNF +0.30 47.00`, but a signed number alone is a reason, as in `DQ -0.08`.
- A takeover on an entry's first swimmer is refused, even with no wall after it. A DQ or DNF with no recorded time has its takeovers ignored, as any untimed team does.
- A relay swimmer who stopped before their first wall is still named beside the pool, from their teammate's touch.
- A lane shows its DQ, DNF or DNS in the middle of the pool. On the board, that remark begins in the gap's column.
- `--legs` with `--results` is refused before the sheet is read. A mistake in the sheet is reported before `--legs` is refused for needing a relay, and that refusal comes with no warnings.
- The heading gives the pool's exact size. The event and the walls are named to the nearest whole meter or yard, so three lengths of 33.33 m are 100 m.
- Lanes are in the sheet's order. After a tie the next place is skipped, as in 1, 2, 2, 4.
- An estimate follows the median pace of the three timed stretches on each side, allowing for the dive and the stroke. It prefers the same swimmer's lengths in the same stroke, and otherwise uses other strokes or teammates. The two stretches beside a time that looks too late or too early count at the pace of both together. For estimates, all that is judged as if the takeovers of over 2 s had taken no time. If one of a stretch's takeovers is over 2 s, or would use up the whole of an estimated length, they're set aside first, and only the swimming is shared out.
- A time is doubtful if its stretch is over 1.2 times slower or faster than that pace (1.6 times against other strokes or teammates), or is swum at over 3 m/s or under 0.15 m/s. It's also doubtful if the swim from the latest unmarked time (or the start) is beyond those speeds. If two stretches' errors cancel, only the wall between them is blamed. If either end of a stretch could be, a change with an odd stretch on both sides goes first, then any other such wall, and then the one where the errors cancel more closely.
- A missed change can leave a swimmer or stroke just one stretch of their own. That side of their other change is then also odd if the stretch across the missed change is, or if the paces of those two are over 1.6 times apart.
- A change is also blamed if only one side of it is odd, and the two errors cancel. But if the odd side has just two stretches to go by, correcting the change has to make both sides believable and bring their paces closer, and against teammates or other strokes the errors have to cancel to within a quarter. Otherwise the wall between those two stretches is blamed.
- If a change is odd on one side by that swimmer's own pace, and has a missed wall on the other, the errors needn't cancel. It's enough that correcting it makes both sides believable, and brings paces that were over 1.6 times apart within that.
- If only the last stretch is odd, the time before the finish is blamed alone only when its swimmer's own lengths show that the errors cancel to within a quarter. If they cancel less closely, or it's judged by teammates or other strokes, both times are marked.
- Rule 8 also applies when the whole entry has just two times, or when the last swimmer has three and the change before them was missed. Both last times are then marked, even if the earlier is at a change. If the first of the three looks wrong, that one is marked with the finish.
- The last change can clear the finish even when the swimmer before it has only one stretch, if their errors cancel closely and correcting it evens out the team.
- The rule for a team with one time to a swimmer goes by legs from touch to touch, with any takeover, and marks every change that meets it. It also covers a relay record's own splits, and a DNF with three or more legs timed, the last perhaps in part.
- A doubtful finish still takes its place, and can set a record.
- A takeover is doubtful if it's over 0.03 s early or 2 s late. An early one disqualifies nobody, and is drawn as leaving at the touch.
- A live gap is how long ago the leader was at that spot, to a tenth. A final gap is exact. A live place has a `~` while the swimmer's own position rests on an estimate, and a gap also has one if the leader's did at that spot.
- A swimmer whose finish was missed is in the live standings until that finish, and then drops to the bottom.
- An untimed team has its heat below its name beside the pool, where others have who is in the water. Its warning gives the `team` line. Warnings of untimed entries come before those of doubtful times.
- Only a winner is said to set a new record. The record's line is dashed while it heads for an estimated wall.
- A name ends 8 pixels or more before what's to its right. Beside the pool, that's the lane's widest time at that wall, or else the pool. On the board it's the heat, or else the strip of lengths. The title and the record's caption end before the clock.
- The replay waits 1.5 s, holds the result for 8 s and repeats. The clock and standings change at each touch and each tenth of a second, or less often in a race of over 20 minutes.
