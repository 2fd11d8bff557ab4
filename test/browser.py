#!/usr/bin/env python3
"""Plays replays in Chromium, and measures what a viewer sees at every hundredth of a second."""
import chromium

HEATS = """
pool 25m
lengths 3
record Ida: 13.50 29.00 45.10
swimmer Ada: 14.62 31.05 47.01
swimmer Zoe: ? ? ?
swimmer Bo: 13.71 ? 46.48
swimmer Cy: 12.50 26.50 ?
swimmer Di: 14.40 30.85 46.48
"""

# Each lane's walls and then the record's, in hundredths. Bo's 3010 and Cy's 4050 are estimates.
HEATS_WALLS = [
    [1462, 3105, 4701],
    [1371, 3010, 4648],
    [1250, 2650, 4050],
    [1440, 3085, 4648],
    [1350, 2900, 4510],
]

RELAY = """
pool 25m
lengths 4
legs 2
record Otters: 53.00
team Sharks
swimmer Ada: 14.50 31.00
swimmer Bo: +0.50 45.50 54.00
team Rays
swimmer Cy: 14.00 30.00
swimmer Di: +20.00 ? 1:05
team Eels
swimmer Ed: 15.00 32.00
swimmer Flo: -0.08 47.50 1:05
heat 2
team Cods
swimmer Gus: ? ?
swimmer Hal: +9.00 ? ?
"""

# The Rays' 5708 is an estimate, and so are the record's first three.
RELAY_WALLS = [
    [1450, 3100, 4550, 5400],
    [1400, 3000, 5708, 6500],
    [1500, 3200, 4750, 6500],
    [1250, 2650, 3900, 5300],
]

# The wait on the block, by lane and length.
RELAY_WAITS = {(0, 2): 50, (1, 2): 2000}

GALA = """
pool 25m
lengths 4
legs 2
record Otters: 53.00
team Eels
swimmer Ada: DNS ill
team Seals
swimmer Bo: 13.00 28.00
swimmer Cy: +9.00 DNF cramp
team Rays
swimmer Di: 12.50 26.50 DQ false start
swimmer Ed: 39.00 52.90
team Cods
swimmer Flo: 12.50 26.50
swimmer Gus: ? DNF
team Sharks
swimmer Hal: 14.50 31.05
swimmer Ida: 45.50 1:02.00
"""

# The Cods' 3900 is an estimate, and so are the record's first three.
GALA_WALLS = [
    [1300, 2800],
    [1250, 2650, 3900, 5290],
    [1250, 2650, 3900],
    [1450, 3105, 4550, 6200],
    [1250, 2650, 3900, 5300],
]

# In pixels. A swimmer covers about half a pixel in a hundredth.
PRECISION = 0.02

PROBE = """
const seek = hundredths => svg.setCurrentTime(1.5 + hundredths / 100 / speed);
const xOf = (element, x) => new DOMPoint(x, 0)
  .matrixTransform(svg.getScreenCTM().inverse().multiply(element.getScreenCTM())).x;
const reading = (root, between = '') => all('text', root)
  .filter(text => text.textContent && isLit(text))
  .sort((a, b) => a.getAttribute('x') - b.getAttribute('x'))
  .map(text => text.textContent).join(between);

function rowsAt(hundredths) {
  seek(hundredths);
  return all('.row').sort((a, b) => a.getScreenCTM().f - b.getScreenCTM().f);
}

function board(hundredths) {
  const rows = rowsAt(hundredths).map(row => [
    reading(row.querySelector('.place')),
    row.querySelector(':scope > .strong').textContent,
    reading(row.querySelector('.gap')),
  ].join(' ').trim());
  return [reading(svg.querySelector('#clock')), ...rows];
}

// What's written along each lane, and whether its swimmer has the outline of an estimate.
function poolside(hundredths) {
  seek(hundredths);
  return all('.lane').map(lane => reading(lane, ' ') + (
    all('.swimmer rect', lane).some(isLit) ? ' (outlined)' : ''
  ));
}

svg.pauseAnimations();
const swimmers = all('.swimmer'), line = svg.querySelector('.record-line'), tips = [];
for (let time = 0; time <= end; time++) {
  seek(time);
  tips.push([...swimmers.map(swimmer => xOf(swimmer, 29)), xOf(line, 0)]);
}
const pool = svg.querySelector('#pool').getBBox();
document.body.textContent = JSON.stringify({
  tips, left: pool.x, right: pool.x + pool.width,
  waiting: rowsAt(-100 * speed).map(row => reading(row, ' ')),
  live: board(3105.5), final: board(end + 100 * speed),
  blocks: rowsAt(end + 100 * speed).map(row => all(':scope > g > rect', row).filter(isLit).length),
  remarks: rowsAt(end + 100 * speed).map(row => reading(row, '|').split('|').at(-1)),
  livePool: poolside(3105.5), finalPool: poolside(end + 100 * speed),
});
"""


def check(sheet, speed, lanes, waits, **readings):
    end = max(map(max, lanes))
    seen = chromium.measure(sheet, f"const speed = {speed}, end = {end}; {PROBE}", speed)
    for lane, walls in enumerate(lanes):
        for length, (left_at, touch) in enumerate(zip([0] + walls, walls)):
            wall, direction = (seen["right"], 1) if length % 2 == 0 else (seen["left"], -1)
            to_go = [(wall - tips[lane]) * direction for tips in seen["tips"][left_at : touch + 1]]
            where = f"speed {speed}, lane {lane}, length {length}"
            assert abs(to_go[-1]) < PRECISION, f"{where}: {to_go[-1]} from the wall at the touch"
            assert to_go[-2] > PRECISION, f"{where}: touched early"
            assert all(a >= b for a, b in zip(to_go, to_go[1:])), f"{where}: drifted backward"

            swim = to_go[waits.get((lane, length), 0) :]
            assert to_go[0] - swim[0] < PRECISION, f"{where}: left early"
            assert swim[0] - swim[3] > PRECISION, f"{where}: left late"

            # A length of under 10 s has its surge in half the time.
            scale = 1 if len(swim) > 1000 else 2
            a, b, c, d = (swim[time // scale] for time in [60, 110, 800, 850])
            assert a - b > 1.5 * (c - d), f"{where}: no surge"

        resting = [tips[lane] for tips in seen["tips"][touch:]]
        assert all(abs(x - wall) < PRECISION for x in resting), f"{where}: left the last wall"

    for name, expected in readings.items():
        assert seen[name] == expected, f"speed {speed}, {name}: {seen[name]}"


for speed in [1, 100]:
    check(
        HEATS, speed, HEATS_WALLS, {},
        waiting=["1 Ada", "3 Bo", "4 Cy", "5 Di", "2 Zoe not timed"],
        live=["31.0", "~1 Cy", "~2 Bo ~+3.7", "3 Di ~+4.3", "4 Ada +4.5", "– Zoe"],
        final=["FINAL", "1 Bo", "1 Di", "3 Ada +0.53", "– Zoe", "– Cy"],
        finalPool=["1 Ada 47.01", "2 Zoe", "3 Bo 46.48", "4 Cy ~40.50 (outlined)", "5 Di 46.48"],
    )

for speed in [0.1, 4]:
    check(
        RELAY, speed, RELAY_WALLS, RELAY_WAITS,
        livePool=[
            "1 Sharks +0.50 Bo 31.00", "2 Rays +20.00! Di 30.00 (outlined)", "3 Eels Ed 15.00",
            "4 Cods Heat 2",
        ],
        final=["FINAL", "1 Sharks", "2 Rays +11.00", "2 Eels +11.00", "– Cods"],
        finalPool=[
            "1 Sharks +0.50 Bo 54.00!", "2 Rays +20.00! Di 1:05.00", "3 Eels -0.08! Flo 1:05.00",
            "4 Cods Heat 2",
        ],
    )

check(
    GALA, 1, GALA_WALLS, {},
    waiting=["2 Seals", "3 Rays", "4 Cods", "5 Sharks", "1 Eels DNS: ill"],
    live=["31.0", "1 Rays", "~1 Cods", "3 Sharks +4.5", "– Seals", "– Eels"],
    livePool=[
        "1 Eels DNS", "2 Seals Cy 28.00 DNF", "3 Rays Ed 26.50", "4 Cods Gus 26.50 (outlined)",
        "5 Sharks Ida 31.05",
    ],
    final=["FINAL", "1 Sharks", "– Rays", "– Seals", "– Cods", "– Eels"],
    blocks=[4, 4, 2, 3, 0],
    remarks=["1:02.00", "DQ (Di): false start", "DNF (Cy): cramp", "DNF (Gus)", "DNS: ill"],
    finalPool=[
        "1 Eels DNS", "2 Seals Cy 28.00 DNF", "3 Rays Ed 52.90 DQ",
        "4 Cods Gus DNF ~39.00 (outlined)", "5 Sharks Ida 1:02.00",
    ],
)
