#!/usr/bin/env python3
"""Plays a replay in Chromium, and measures what a viewer sees at every hundredth of a second."""
import json
import os
import re
import shutil
import subprocess
import sys
from pathlib import Path

SHEET = """
pool 25m
lengths 3
record Ida: 13.50 29.00 45.10
swimmer Ada: 14.62 31.05 47.01
swimmer Bo: 13.71 ? 46.48
swimmer Cy: 12.50 26.50 ?
swimmer Di: 14.40 30.85 46.48
"""

# Each lane's walls and then the record's, in hundredths. Bo's 3010 and Cy's 4050 are estimates.
WALLS = [
    [1462, 3105, 4701],
    [1371, 3010, 4648],
    [1250, 2650, 4050],
    [1440, 3085, 4648],
    [1350, 2900, 4510],
]

# In pixels. A swimmer covers about half a pixel in a hundredth.
PRECISION = 0.02

PROBE = """
const svg = document.querySelector('svg');
const all = (selector, root = svg) => [...root.querySelectorAll(selector)];
const seek = hundredths => svg.setCurrentTime(1.5 + hundredths / 100);
const xOf = (element, x) => new DOMPoint(x, 0)
  .matrixTransform(svg.getScreenCTM().inverse().multiply(element.getScreenCTM())).x;
const reading = root => all('text', root)
  .filter(text => getComputedStyle(text.parentNode).opacity == 1)
  .sort((a, b) => a.getAttribute('x') - b.getAttribute('x'))
  .map(text => text.textContent).join('');

function board(hundredths) {
  seek(hundredths);
  const rows = all('.row').sort((a, b) => a.getScreenCTM().f - b.getScreenCTM().f).map(row => [
    reading(row.querySelector('.place')),
    row.querySelector(':scope > .strong').textContent,
    reading(row.querySelector('.gap')),
  ].join(' ').trim());
  return [reading(svg.querySelector('#clock')), ...rows];
}

svg.pauseAnimations();
const swimmers = all('.swimmer'), line = svg.querySelector('.record-line'), tips = [];
for (let time = 0; time <= 4800; time++) {
  seek(time);
  tips.push([...swimmers.map(swimmer => xOf(swimmer, 29)), xOf(line, 0)]);
}
const pool = svg.querySelector('#pool').getBBox();
document.body.textContent = JSON.stringify({
  tips, left: pool.x, right: pool.x + pool.width, live: board(3105.5), final: board(5000),
});
"""


def play(browser):
    Path("sheet").write_text(SHEET)
    svg = subprocess.check_output([os.environ["PROGRAM"], "sheet"], encoding="utf-8")
    page = Path("page.html").resolve()
    # An SVG's timeline only begins after the load event.
    script = f"<script>onload = () => setTimeout(() => {{ {PROBE} }}, 100)</script>"
    page.write_text(f"<meta charset='utf-8'>{svg}{script}", encoding="utf-8")
    flags = ["--headless", "--no-sandbox", "--disable-gpu", "--user-data-dir=profile"]
    flags += ["--virtual-time-budget=1000", "--dump-dom"]
    dom = subprocess.check_output(
        [browser, *flags, page.as_uri()], encoding="utf-8", stderr=subprocess.DEVNULL, timeout=180
    )
    return json.loads(re.search("<body>(.*)</body>", dom, re.S)[1])


browser = shutil.which("chromium")
if browser is None:
    Path(os.environ["SKIP_FILE"]).write_text("chromium isn't installed")
    sys.exit()

seen = play(browser)
for lane, walls in enumerate(WALLS):
    for length, (left_at, touch) in enumerate(zip([0] + walls, walls)):
        wall, direction = (seen["right"], 1) if length % 2 == 0 else (seen["left"], -1)
        to_go = [(wall - tips[lane]) * direction for tips in seen["tips"][left_at : touch + 1]]
        where = f"lane {lane}, length {length}"
        assert abs(to_go[-1]) < PRECISION, f"{where}: {to_go[-1]} from the wall at the touch"
        assert to_go[-2] > PRECISION, f"{where}: touched early"
        assert all(a >= b for a, b in zip(to_go, to_go[1:])), f"{where}: drifted backward"
        assert to_go[60] - to_go[110] > 1.5 * (to_go[800] - to_go[850]), f"{where}: no surge"

assert seen["live"] == ["31.0", "~1 Cy", "~2 Bo ~+3.7", "3 Di ~+4.3", "4 Ada +4.5"], seen["live"]
assert seen["final"] == ["FINAL", "1 Bo", "1 Di", "3 Ada +0.53", "– Cy"], seen["final"]
