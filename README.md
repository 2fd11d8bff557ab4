# Race replay

Rebuilds a swimming race from the stopwatch times at each wall, so that swimmers from different heats can race one another. It writes an animated SVG of the pool, with live standings, gaps and a moving club-record line. It estimates the times that were missed, and points out those that look wrong.

    stet build -o tmp/race-replay
    tmp/race-replay examples/heats.txt -o tmp/heats.svg    # open this in a browser
    tmp/race-replay examples/relay.txt --speed 4 > tmp/relay.svg
    tmp/race-replay examples/heats.txt --results           # the result and splits as text

Doubtful times are listed on standard error. The exit code is 1 for a mistake in the sheet, 2 for a wrong command or an unreadable file, and 3 if the output couldn't be written.

## The time sheet

    title   Sprint night
    pool    25m
    lengths 4
    stroke  freestyle
    record  Ida Berg, 2019: 1:01.20

    heat 1
    swimmer Maya: 14.62 31.05 48.10 1:05.02
    heat 2
    swimmer Zoë:  13.71 30.02 ?     1:03.48

- Times run from the start, with one for each wall, and `?` for one that was missed. A line that begins with `#` is a comment.
- Only `pool`, `lengths` and the swimmers are required. A pool can also be `33.33m` or `25yd`.
- `stroke` is freestyle, backstroke, breaststroke, butterfly or medley.
- `record` takes just a finishing time, or a time for each wall.

A relay has `legs`, and each team lists its swimmers in order. The watch keeps running through the changes. A signed number is the takeover, if it was timed: how long after the touch the swimmer left the block.

    pool    25m
    lengths 4
    legs    2

    team Sharks
      swimmer Maya:      14.62 31.05
      swimmer Tom: +0.34 45.10 1:01.25

In the output, `~46.75` is an estimate, and `37.20!` is doubtful but was used as recorded. A swimmer whose finish was missed is shown, but gets no place and no record.

When one wrong time explains the odd lengths on both sides of it, it's marked alone, even at a relay change or a change of stroke. But the sheet can't always tell which time is wrong. When the finish and the recorded time before it are that swimmer's only two recorded times in that stroke, and they disagree enough to be doubted, both are marked and listed. The exception is where one wrong time at the change before them explains it, and then only the change is marked.

A mistake at a change that makes only one side odd, because it's small or a nearby wall was missed, may get the time next to it marked instead.

## What's proved, and what's tested

Proved, of the times once they've been read from the sheet:
- The fitted motion reaches each wall at exactly the recorded time and no sooner, and never goes backward within a length.
- No recorded time is changed. A wall's label begins with `~` exactly when its time was missed.
- Equal finishing times share a place, and a faster time gets a better place.
- A missed finish gets no place, costs nobody else one, and never breaks or equals the record.

Only tested: reading the sheet, that a sound sheet is never refused, how good the estimates are, spotting doubtful times, the surge, the live standings and gaps, and turning all of this into SVG or text. One test plays a replay in Chromium, and measures the swimmers at every hundredth of a second.

Checked on every run: that each wall comes after the one before, and that each animation's times are in order.
