# Race replay

Rebuilds a swimming race from the stopwatch times at each wall, so that swimmers from different heats can race one another. It writes an animated SVG of the pool, with live standings, gaps and a moving club-record line. It estimates the times that were missed, and points out those that look wrong.

    stet build -o tmp/race-replay
    tmp/race-replay examples/heats.txt -o tmp/heats.svg    # open this in a browser
    tmp/race-replay examples/relay.txt --speed 4 > tmp/relay.svg
    tmp/race-replay examples/gala.txt --results            # the result and splits as text
    tmp/race-replay examples/relay.txt --legs              # each relay swimmer's own time

Doubtful times, and untimed entries with no DQ, DNF or DNS, are listed on standard error. The exit code is 1 for a mistake in the sheet, 2 for a wrong command or an unreadable file, and 3 if the output couldn't be written.

## The time sheet

    title   Sprint night
    pool    25m
    lengths 4
    stroke  freestyle
    record  Ida Berg, 2019: 1:01.20

    heat 1
    swimmer Maya: 14.62 31.05 48.10 1:05.02
    heat 2
    swimmer Zoë:  13.71 30.02 ?     1:03.48

- Times run from the start, with one for each wall, and `?` for one that was missed. A line that begins with `#` is a comment. Lines end with LF, CR LF, a lone CR, a vertical tab, a form feed, U+0085, U+2028 or U+2029, in any mix.
- Only `pool`, `lengths` and the swimmers are required. A pool can also be `33.33m` or `25yd`.
- `stroke` is freestyle, backstroke, breaststroke, butterfly or medley.
- `record` takes just a finishing time, or a time for each wall.

A relay has `legs`, and each team lists its swimmers in order. The watch keeps running through the changes. A signed number is the takeover, if it was timed: how long after the touch the swimmer left the block.

    pool    25m
    lengths 4
    legs    2

    team Sharks
      swimmer Maya:      14.62 31.05
      swimmer Tom: +0.34 45.10 1:01.25

In the output, `~46.75` is an estimate, and `37.20!` is doubtful but was used as recorded. A swimmer whose finish was missed is shown, but gets no place and no record.

A swimmer or team with `?` at every wall is listed as `not timed`, among those whose finish was missed and in the sheet's order. Nothing is estimated for it, its takeovers are ignored, and its lane stays empty. Somebody on the sheet has to have a recorded time.

In the replay, a name, heat or title that's too long for its space is shortened with `…`. Names are measured for Helvetica or Arial, and are squeezed or stretched to that width in another font or script. `--results` and `--legs` keep whole names.

When one wrong time explains the odd lengths on both sides of it, it's marked alone, even at a relay change or a change of stroke, and even if another change was missed. But the sheet can't always tell which time is wrong. When the finish and the recorded time before it are that swimmer's only two recorded times in that stroke, and they disagree enough to be doubted, both are marked and listed. The exception is where one wrong time at the change before them explains it, and then only the change is marked.

Both are also marked if only the last length looks odd, and the one before it is off the other way but still believable, as when a slower teammate swam it.

A mistake at a change may make only one side odd, because it's small, or because a missed wall lets it pass for a slower or faster swimmer. A time next to it may then be marked instead. The same goes for a mistake just before a missed change or a missed finish. If a marked time turns out to be right, check the recorded times on either side of it.

One more rule covers a team of three or more legs that's timed at each change and the finish, nowhere else, and has no doubtful wall otherwise. The two legs beside a change are compared with the average of the team's remaining legs, allowing for start and stroke. If one is over 1.2 times slower and the other over 1.2 times faster, that change is doubtful. This can miss a slip, or mark a really uneven team. `31.00 1:02.00 1:43.00 2:04.00` marks only 1:43.00, though the finish could be the wrong time there.

No time is checked against other entries or the record.

A recorded length runs from touch to touch, and includes any takeover. So a slow takeover can get the times after it marked, even if they're right. But a takeover of over 2 s is no part of the pace that any estimate goes by.

## Disqualified, did not finish, did not start

A `swimmer` line may have one of three words after its times, in capitals or not. The rest of the line is an optional reason, which can't be just times and `?`. examples/gala.txt has all three.

    swimmer Maya: 14.62 31.05 48.10 1:05.02 DQ one-handed touch
    swimmer Tom:  13.71 30.02 DNF
    swimmer Zoe:  DNS ill

- `DQ` follows a time or `?` for every wall of that line.
- `DNF` follows one for each wall reached: fewer than all, perhaps none.
- `DNS` follows no times.

In a relay, the word goes on that swimmer's line, and counts for the team. A team has one word at most, and `DNS` only on its first swimmer. After `DNF` or `DNS`, it lists no more swimmers. A takeover with no wall after it is ignored.

These entries get no place, gap or record. They're listed last, as DQ, then DNF, then DNS, each in the sheet's order, with a remark such as `DNS: ill` or `DQ (Noor): early takeover` in place of any other. A DQ keeps its time and splits. A DNF or DNS has `-` for its time, and for each wall not reached. Estimates and doubts cover the walls reached, with the last standing in for the finish.

In the replay, each races in the live standings until its last touch, and rests at that wall. Its lane then shows the word, and its row drops below everyone with a place and shows the remark, shortened with `…` if it's long. One with no recorded time has no swimmer drawn, and shows all that from the start.

## Who swam each relay leg fastest

`--legs` writes a row for each swimmer in a relay, leg by leg, between the heading and the legend of `--results`. It's refused with exit code 2 if the sheet isn't a relay, or if `--results` is given too.

    Leg  Place  Swimmer  Team     Time    Gap
      1      1  Maya     Sharks  31.05
      1      2  Ida      Rays    31.80  +0.75
      2      1  Sam      Rays    29.90
      2      2  Tom      Sharks  30.20  +0.30

A leg's time is the team's split at its last wall, less the split at the change before. It runs from touch to touch, whatever the takeover was. Swimmers from all heats are placed together, with ties in the sheet's order, and the gap is to that leg's first place.

- If the wall at either end of a leg was missed, its time is an estimate, such as `~30.98`. It gets no place or gap, and counts in nobody else's. A missed wall in the middle of a leg doesn't matter, and the team's recorded legs are placed even if its finish was missed.
- If any of a leg's own walls is doubtful, or the change before it is, its time has a `!`, and is used as recorded. A leg can have both marks. A doubtful takeover alone gives no `!`, and is listed on standard error.
- An untimed team has `?` for each leg that it completed, and no place. Estimated and untimed legs are listed below those with a place, in the sheet's order.
- Swimmers of a DQ, DNF or DNS team come last, in the sheet's order, with no place or gap. They keep the time of a leg that they completed, and otherwise have `-`.

## What's proved, and what's tested

The proofs begin once the sheet has been read, and are about runs that don't crash.

**Accepting times.** Proved: a sheet is accepted if somebody has a recorded time, and each timed entry and the record leave time for every length and takeover. The exception is a missed finish, or a DNF's missed last wall, which may be refused. That it's refused only when its estimate reaches 24 hours is tested. In an accepted sheet, each wall's time, estimated or not, is proved to come after the one before and after any takeover.

**Motion.** Proved: a swimmer's calculated motion reaches each wall at exactly the recorded time and no sooner, and never goes backward or beyond the last wall reached. The same holds of the positions that the replay moves through, and the curves that join them never turn back. Writing those numbers into the SVG is only tested, as are the surge, turning around, resting at the last wall and drawing the record line at the fingertips.

**The result.** Proved:
- A DQ, DNF or DNS gets no place or record. Everyone else has the place, gap and remark that they'd have if it were deleted from the sheet. A wall that it didn't reach is `-`, and so is a DNF's or DNS's time.
- Among the others, equal finishing times share a place, and a faster time gets a better place. A final gap is the exact difference from their fastest recorded finish.
- A missed finish gets no place, changes nobody else's final place or gap, and never breaks or equals the record.
- The same goes for an entry with no recorded time. No swim is rebuilt for it, each wall that it reached is `?`, and its remark is `not timed` unless it's a DQ, DNF or DNS.
- The rows for `--results` have each lane once, in order of place, with its own place, time and gap.

**Relay legs.** Proved:
- A leg's time is the difference between the splits at its ends, and a placed team's legs add up exactly to its finishing time, even if a change was estimated.
- A leg that wasn't completed is `-`, and an untimed team's completed leg is `?`. Any other begins with `~` exactly when a wall at either end was missed, and ends with `!` exactly when a wall in it or at either end is doubted. It always has the `!` if the swim between two of its recorded times, counting its start, is at over 3 m/s or under 0.15 m/s.
- A leg is placed exactly when both its ends were recorded and its team has no DQ, DNF or DNS. Its place is one more than the number of faster such legs, and its gap is the exact difference from the fastest. An unplaced leg changes nobody's place or gap.
- Each leg's rows have each of its swimmers once, in order of place, with their own team, place, time and gap.

Putting every leg's rows into one table is only tested, as are the order of tied and unplaced swimmers and the two refusals. The tables of generated sheets are compared with a model that subtracts the splits of `--results`.

**The standings.** Proved, whenever the board is updated:
- Each lane has one row. A finisher's place and gap read as they do in the result. An untimed entry never has a place or a gap, and is below everyone who has a place. The same goes for a DQ or DNF from its last touch.
- Those still swimming are placed by how far they've gone, and a gap is how long ago the leader got that far.
- A live place begins with `~` exactly when that swimmer's position rests on a missed wall. A live gap does when theirs does, or the leader's did at that spot.

How often the board is updated is only tested, as is writing a live gap to a tenth of a second.

**Marks.** Proved:
- No recorded time is changed. A wall's label begins with `~` exactly when its time was missed, and ends with `!` exactly when it's doubted. Only recorded times are doubted.
- If the swim from one recorded time (or the start) to any later one is at over 3 m/s or under 0.15 m/s, one of its ends is doubted. That speed is from touch to touch, and includes any takeover.
- If just one change of swimmer or stroke has an odd timed stretch right beside it on both sides, and correcting its time would make both believable, that time is doubted. The next recorded time isn't, unless it's impossible anyway. This isn't proved where the mistake could as well be in the finish.
- If the last two times disagree and the sheet can't tell which is wrong, both are doubted, unless an earlier time is.

Those last two take the program's word for what looks odd, what's believable and what the sheet can't tell. So it isn't proved that a mistyped time is marked, or that the right one is. Near a missed wall, a change or a finish can be ten seconds out and have no `!`, in the result or in `--legs`.

The program's judgments are only tested. So are leaving a believable swim unmarked, sparing the time before a wrong change, a wrong change that only shows across a missed one, the rule for a team with one time to a swimmer, several wrong changes in one entry, and when an earlier mistake explains an odd finish.

**Names.** Proved: by the program's own measure, a name fits the room that it's given. It's whole if that fits, and otherwise ends with `…`. That a shortened name keeps its beginning is only tested. So are the measure and the room, in Chromium, with made-up names in several scripts and two fonts.

**Also only tested:** reading the sheet with any line endings, where DQ, DNF and DNS may go, the wording of their remarks, that a DQ's splits and marks are the same without the word, that the others' splits, marks and live standings are the same with or without an untimed entry, the order of the rows that have no place, how good the estimates are, that they set a slow takeover aside, writing a time's digits, doubtful takeovers, the warnings on standard error, and laying the rows and labels out as text or SVG.

Generated sheets of every kind are read, printed and played back from the SVG's text, at any speed in tenths. Chromium plays heats and a relay at two speeds each and a gala at one, and the swimmers are measured at every hundredth of a second. It also measures that a DQ, DNF or DNS and its remark cover no swimmer, name or time.

**Checked on every run:** that each entry has a time or `?` for each wall and a swimmer for each leg, as far as any DNF or DNS, and that each animation's times are in order.
