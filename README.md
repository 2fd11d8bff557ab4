# Race replay

Race replay is for a swim club that has stopwatch times at each wall, and no video. It rebuilds a race from those times, so that swimmers from different heats can race one another. It writes an animated SVG of the pool, with live standings, gaps and a moving club-record line. It also estimates the times that were missed, and points out those that look wrong.

## Running it

Build the program, and give it a time sheet. Then open tmp/heats.svg in a browser.

    stet build -o tmp/race-replay
    tmp/race-replay examples/heats.txt -o tmp/heats.svg

That sheet has a mistyped time, so the program prints this warning on standard error:

    race-replay: line 14: check Elena Rossi: 37.20 at 50 m looks too late for the walls on either side

To get the result and the splits as text, add `--results`:

    tmp/race-replay examples/heats.txt --results

It gives the same warning, and prints this:

    Otters club championship
    100 m freestyle, 25 m pool
    Club record 1:01.20, Ida Berg, 2019

    Place  Name           Heat      Time    Gap
        1  Hana Sato      3      1:00.84         new club record
        2  Zoë Lindqvist  1      1:03.48  +2.64
        2  Priya Nair     2      1:03.48  +2.64
        4  Maya Okafor    1      1:05.02  +4.18
        5  Elena Rossi    2      1:07.31  +6.47
        -  Grace Adeyemi  3     ~1:02.41         finish not timed

     Wall  Maya Okafor  Zoë Lindqvist  Priya Nair  Elena Rossi  Hana Sato  Grace Adeyemi
     25 m        14.62          13.71       14.40        15.10      13.95          13.80
     50 m        31.05          30.02       30.85       37.20!      29.70          29.91
     75 m        48.10         ~46.75       47.42        49.85      45.48          46.30
    100 m      1:05.02        1:03.48     1:03.48      1:07.31    1:00.84       ~1:02.41

    ~ estimated, and never counted   ! doubtful, but used as recorded

`--speed 4` plays the replay four times as fast, and `--legs` lists each relay swimmer's own time. Without `-o`, the output goes to standard output.

The exit code is 1 for a mistake in the sheet, 2 for a wrong command or an unreadable file, and 3 if the output couldn't be written.

## The time sheet

    title   Sprint night
    pool    25m
    lengths 4
    stroke  freestyle
    record  Ida Berg, 2019: 1:01.20

    heat 1
    swimmer Maya: 14.62 31.05 48.10 1:05.02
    heat 2
    swimmer Zoë:  13.71 30.02 ?     1:03.48

- Times run from the start, with one for each wall, and `?` for one that was missed. A line that begins with `#` is a comment. Lines end with LF, CR LF, a lone CR, a vertical tab, a form feed, U+0085, U+2028 or U+2029, in any mix.
- Only `pool`, `lengths` and the swimmers are required. A pool can also be `33.33m` or `25yd`.
- `stroke` is freestyle, backstroke, breaststroke, butterfly or medley.
- `record` takes just a finishing time, or a time for each wall.

A relay has `legs`, and each team lists its swimmers in order. The watch keeps running through the changes. A signed number is the takeover, if it was timed: how long after the touch the swimmer left the block.

    pool    25m
    lengths 4
    legs    2

    team Sharks
      swimmer Maya:      14.62 31.05
      swimmer Tom: +0.34 45.10 1:01.25

A swimmer whose finish was missed is shown, but gets no place and no record.

A swimmer or team with `?` at every wall is listed as `not timed`, among those whose finish was missed and in the sheet's order. Nothing is estimated for it, its takeovers are ignored, and its lane stays empty. It gets a warning, unless it has a DQ, DNF or DNS. Somebody on the sheet has to have a recorded time.

In the replay, a name, heat or title that's too long for its space is shortened with `…`. Names are measured for Helvetica or Arial, and are squeezed or stretched to that width in another font or script. `--results` and `--legs` keep whole names.

## Estimates and doubts

A missed time is estimated from the swimmer's nearby lengths, allowing for the dive and the stroke. If they have none in that stroke, it goes by their other strokes or their teammates. An estimate is written as `~46.75`, and never decides a result. A takeover of over 2 s is no part of the pace that it goes by.

A doubtful time is written as `37.20!`, and gets a warning. It's still used as recorded, so a doubtful finish takes its place and can set a record.

### What makes a time doubtful

- **The speed is impossible.** It's over 3 m/s or under 0.15 m/s.
- **A length is odd.** It's over 1.2 times slower or faster than that swimmer's nearby lengths in that stroke. Where there are only teammates or other strokes to go by, the limit is 1.6 times. The lengths on either side of a missed wall are judged together.
- **Two relay legs are uneven.** One of the legs beside a change is over 1.2 times slower than the average of the team's remaining legs, and the other is over 1.2 times faster, allowing for start and stroke. This only covers a team of three or more legs that's timed at each change and the finish, nowhere else, and has no doubtful wall otherwise.

A takeover is doubtful if it's over 0.03 s early or over 2 s late.

### Which time is marked

One wrong time makes a length too long and its neighbor too short. When it explains the odd lengths on both sides of it, it's marked alone. That holds at a change of swimmer or stroke too, even if another change was missed.

The finish has no length after it, so the sheet can't always tell whether it or the time before it is wrong. Both are marked in these cases:

- They're that swimmer's only two recorded times in that stroke, and they disagree enough to be doubted. But if one wrong time at the change before them explains that, only the change is marked.
- Only the last length is odd, and the one before it is off the other way but still believable, as when a slower teammate swam it.

### The limits

If a marked time turns out to be right, check the recorded times on either side of it.

- A mistake at a change may make only one side odd, because it's small, or because a missed wall lets it pass for a slower or faster swimmer. A time next to it may then be marked instead. The same goes for a mistake just before a missed change or a missed finish.
- Near a missed wall, a change or a finish can be ten seconds out and have no `!`, in the result or in `--legs`.
- The rule about uneven legs can miss a slip, or mark a really uneven team. With one time to a swimmer in a 4 × 50 m relay, `31.00 1:02.00 1:43.00 2:04.00` marks only 1:43.00. The finish could be the wrong time there, after a slow third swimmer.
- A recorded length runs from touch to touch, and includes any takeover. So a slow takeover can get the times after it marked, even if they're right.
- No time is checked against other entries or the record.

## Disqualified, did not finish, did not start

A `swimmer` line may have one of three words after its times, in capitals or not. The rest of the line is an optional reason, which can't be just times and `?`. examples/gala.txt has all three.

    swimmer Maya: 14.62 31.05 48.10 1:05.02 DQ one-handed touch
    swimmer Tom:  13.71 30.02 DNF
    swimmer Zoe:  DNS ill

- `DQ` follows a time or `?` for every wall of that line.
- `DNF` follows one for each wall reached: fewer than all, perhaps none.
- `DNS` follows no times.

In a relay, the word goes on that swimmer's line, and counts for the team. A team has one word at most, and `DNS` only on its first swimmer. After `DNF` or `DNS`, it lists no more swimmers. A takeover with no wall after it is ignored.

These entries get no place, gap or record. They're listed last, as DQ, then DNF, then DNS, each in the sheet's order, with a remark such as `DNS: ill` or `DQ (Noor): early takeover` in place of any other. A DQ keeps its time and splits. A DNF or DNS has `-` for its time, and for each wall not reached. Estimates and doubts cover the walls reached, with the last standing in for the finish.

In the replay, each races in the live standings until its last touch, and rests at that wall. Its lane then shows the word, and its row drops below everyone with a place and shows the remark, shortened with `…` if it's long. One with no recorded time has no swimmer drawn, and shows all that from the start.

## Who swam each relay leg fastest

`--legs` writes a row for each swimmer in a relay, leg by leg, between the heading and the legend of `--results`. It's refused with exit code 2 if the sheet isn't a relay, or if `--results` is given too. Its table looks like this:

    Leg  Place  Swimmer  Team     Time    Gap
      1      1  Maya     Sharks  31.05
      1      2  Ida      Rays    31.80  +0.75
      2      1  Sam      Rays    29.90
      2      2  Tom      Sharks  30.20  +0.30

A leg's time is the team's split at its last wall, less the split at the change before. It runs from touch to touch, whatever the takeover was. Swimmers from all heats are placed together, with ties in the sheet's order, and the gap is to that leg's first place.

- If the wall at either end of a leg was missed, its time is an estimate, such as `~30.98`. It gets no place or gap, and counts in nobody else's. A missed wall in the middle of a leg doesn't matter, and the team's recorded legs are placed even if its finish was missed.
- If any of a leg's own walls is doubtful, or the change before it is, its time has a `!`, and is used as recorded. A leg can have both marks. A doubtful takeover alone gives no `!`, and is listed on standard error.
- An untimed team has `?` for each leg that it completed, and no place. Estimated and untimed legs are listed below those with a place, in the sheet's order.
- Swimmers of a DQ, DNF or DNS team come last, in the sheet's order, with no place or gap. They keep the time of a leg that they completed, and otherwise have `-`.

## What's proved, and what's tested

`stet prove --thorough` checks the proofs, and `stet test --thorough --scripts` runs the tests. The proofs begin once the sheet has been read, and are about runs that don't crash.

These rules are proved:

- **Motion.** A swimmer's calculated motion reaches each wall at exactly the recorded time. It never goes backward, or beyond the last wall reached.
- **The result.** Equal finishing times share a place, a faster time gets a better one, and a gap is the exact difference from the winner. A missed finish, a DQ, a DNF or a DNS gets no place or record, and changes nobody else's final place or gap.
- **Marks.** No recorded time is changed. In an entry that was timed, a wall that was reached has a `~` exactly when it was missed, and a `!` exactly when the program doubts it.
- **Impossible speeds.** If the swim from the start or a recorded time to any later one is at over 3 m/s or under 0.15 m/s, one of its ends is doubted.
- **Relay legs.** A placed team's legs add up exactly to its finishing time. In a team that was timed, a completed leg has a `~` exactly when either end was missed, and a `!` exactly when a wall in it or at either end is doubted. Legs are placed by their times, counting just those with both ends recorded in a team with no DQ, DNF or DNS.
- **The standings.** At each update, those still swimming are placed by how far they've gone, and a finisher has their place and gap from the result. A live place has a `~` exactly when that swimmer's position rests on a missed wall.

It isn't proved that a mistyped time is marked, or that the right one is. There are proofs about a single wrong change, and about two last times that disagree. But both have exceptions, and take the program's word for what looks odd.

These are only tested, on fixed and generated sheets:

- The sheet is read correctly, and the warnings, refusals and exit codes are right.
- Estimates are reasonable, and leave out slow takeovers.
- Odd lengths, uneven legs and doubtful takeovers are marked, and believable swims aren't.
- Times and rows are written out correctly, with tied and unplaced entries in the right order.
- The SVG plays the calculated motion, the record line and the standings, and no name or remark covers a time. Some of those tests measure the replay in Chromium.
