# Reviews

## 2027-01-08, at 38eb7c5

Tried, with nothing wrong:
- `--legs` on 3,000 random relays with ties, missed walls, takeovers, DQs, DNFs and DNSs, against a separate model.
- Markup, control characters and other scripts in names, the same team twice, files that aren't UTF-8, `-o` through a link to the sheet, and output that can't be written.
- A relay with every kind of entry, seen in Chromium at three moments.
- Large replays. 300 swimmers over 60 lengths took 4 s, as did 2,000 over four.

Also tried: 45,000 believable swims in 15 events, most with one mistyped time and half with a missed wall. That found the bug.

### Bug: after a missed change, a mistyped change goes unmarked, and the good times on both sides are blamed

Tom's 57.00 is typed as 1:07.00, and the sheet is run with `--legs`:

    pool 25m
    lengths 8
    legs 4
    team Sharks
    swimmer Maya: 14.00 ?
    swimmer Tom: 42.50 1:07.00
    swimmer Priya: 1:11.50 1:28.00
    swimmer Leo: 1:43.00 1:59.00
    team Rays
    swimmer Ida: 14.00 30.00
    swimmer Sam: 44.00 1:00.00
    swimmer Noor: 1:14.00 1:30.00
    swimmer Ben: 1:44.00 2:00.00

**The right answer** is that 1:07.00 alone is marked and listed, so that Tom's and Priya's legs have a `!`. It gives Tom a length of 24.50 and Priya one of 4.50, and with 57.00 the program doubts nothing. That's rule 7 of NOTES.md, and it's what the program does if Maya's `?` is 29.00.

**The program** says that 42.50 and 1:11.50 each look too early, and says nothing of 1:07.00. Priya wins leg 3 by nine seconds with an unmarked `21.00`, though she really came second in 31.00.

Medleys do it too. In a 200 m medley in a 25 m pool:
- `16.00 34.50 54.00 ? 1:35.50 2:08.00 2:15.50 2:33.00` has 2:08.00 for 1:58.00. The program marks 1:35.50, 2:15.50 and the finish instead.
- `16.00 24.50 54.00 ? 1:35.50 1:58.00 2:15.50 2:33.00` has 24.50 for 34.50, before the missed change. The program marks 16.00 and 54.00 instead.

README.md allows that a missed wall nearby may get "the time next to it" marked instead, and the owner may feel that covers this. I count it because one large mistake is reported as two or three, on both sides, which is the fault that rule 7 was written against. In generated 4 × 50 m relays with a change typed 10 s late just after a missed one, it happened to 410 teams of 2,000.

### For the owner to decide

These follow README.md or NOTES.md, but could hurt. All are in a 25 m pool unless they say otherwise.

1. **Should a doubtful wall in the middle of a leg give that leg a `!`?** It can be the only sign of a wrong change. With legs of `15.00 31.50`, `48.00 56.00`, `? 1:35.50` and `1:51.50 2:09.00`, where 56.00 should be 1:06.00, only 48.00 is doubted. The table shows a clean 24.50 and 39.50, each ten seconds out.
2. **Should a time be compared with the other entries or the record?** It never is, and teammates may differ by 1.6 times. So none of these gets a mark or a warning:
   - After three legs of 31.00, `? 1:54.00` typed for `? 2:04.00` is a 50 m leg in 21.00. It wins the leg and the race, and breaks a record of 2:00.00.
   - In a 50 m pool, a relay of 32.00, 54.00 (for 1:04.00), 1:36.00 and 2:08.00 has legs of 22.00 and 42.00.
   - A 100 m record typed as `10:01.20` for 1:01.20 makes 1:05.02 a "new club record".
3. **Should `--legs` show the heat?** A team that swims in two heats has rows with the same swimmer and team, and nothing says which swim is which.
4. **Should a DQ inside a team's name get a warning?** As settled, `team Rays DQ early takeover` is just a name. So the team keeps its place, though those same words on a swimmer's line disqualify it.
5. **Should Unicode's line separator (U+2028) end a line?** Pasted text can have one. If it ends a comment, the swimmer after it vanishes with no warning, as once happened with a lone CR.

## 2027-01-08, second review, at 9c95195

The code hasn't changed, so the bug and questions above stand. This review looked at the estimates, the live board, long replays and the command line.

Tried, with nothing wrong:
- 24,000 even swims in 12 events, with a quarter of the walls missed and one teammate up to 1.5 times slower. None got a `!`.
- The board of 580 random races, read from the SVG at every touch and at the end, against `--results`. They had near ties, missed walls, takeovers, DQs, DNFs and DNSs. The only differences were brief live ties, while whoever touched first was still at the wall.
- 1500 m and 10 km races in Chromium, and speeds of 0.1 and 100, in the first, second and sixth showing. Each touch that I sampled was within 0.04 pixels of its wall. Two frames of a swim of over two hours had nothing overlapping.
- Two mistyped times in one swim, lap times entered as splits, and a mistyped split in the record.
- A sheet that's piped in, empty or pasted twice, the program piped into itself, `-o` to the sheet through a hard link or standard input, and odd values of `--speed`.

### Bug: a slow takeover is counted as swimming when the next wall is recorded and the one after is missed

Tom waits 8.00 on the block, and then swims his first length in 14.00, as Maya did:

    pool 25m
    lengths 4
    legs 2
    team Sharks
    swimmer Maya: 14.00 30.00
    swimmer Tom: +8.00 52.00 ?
    team Rays
    swimmer Ida: 17.00 36.00
    swimmer Sam: 53.00 1:12.00

**The right answer** is a finish of about `~1:08`. NOTES.md says that a takeover of over 2 s is "set aside first, and only the swimming is estimated". The same swim with no wait, `44.00 ?`, gets `~59.68`, and with less to go on, `+8.00 ? ?` gets `~1:08.29`.

**The program** gives `~1:16.64`, a last length of 24.64. So the Sharks turn a second ahead with the faster swimmer, and come home 4.64 behind the Rays. It warns of the wait, and doubts no wall. The error is a little more than the wait itself: with `+3.00` it's 3.36.

At a missed change, the next swimmer gains what this one loses. In a 4 × 50 m relay of `14.00 30.00`, `+8.00 52.00 ?`, `1:22.00 1:38.00` and `1:52.00 2:08.00`, the change should be about `~1:07.70`, since it's `~59.70` with no wait. It's `~1:10.99`, which takes over three seconds off the third swimmer's leg.

README.md says that a *recorded* length includes its takeover, and that good times may be marked for it. That doesn't cover an estimated length that has no takeover. The estimates keep their `~`, and no final place changes.

### For the owner to decide

These are in a 25 m pool, and are numbered on from those above.

6. **Should a missed change follow the one swimmer whose pace is known?** With Maya at `14.00 30.00 46.00 ?` and a slower Tom at `? ? ? 2:32.00`, Maya's last length is estimated at 21.66, after two of 16.00. `--legs` gives her `~1:07.66`, and gives her `~1:02.09` once Tom has one more time. It follows NOTES.md, since Tom is assumed to swim at her pace, but her own laps then count for nothing.
7. **Should both times be marked when they're a swimmer's only two, and the finish was missed?** `14.00 40.00 ? ?`, with 40.00 typed for 30.00, says that 14.00 "looks too early" and leaves 40.00 clean. So does `14.00 3:00.00 ? ?`, with a length of 2:46.00. README.md names this gap. `14.00 40.00 DNF` marks both.
8. **Should a DQ at the end of a swimmer's name be refused, as it is for a team?** `swimmer Maya DQ: 14 30 46 1:02` wins with no warning, and `swimmer Zoe (DQ): …` is placed too. That's as settled, but it's the same slip as `team Rays DQ`.
9. **Should a time with no decimals get a warning, where the others have two?** If examples/gala.txt loses the last three characters of its last line, 1:21.64 is read as an unmarked 1:21.00. In a close race that would change a place.
