#!/usr/bin/env python3
"""Measures in Chromium that a DQ, DNF or DNS covers nothing, in its lane or on the board."""
import chromium

# The widest times, with a swimmer at rest at each end of the pool.
SWIMS = [
    ("4:00:00 10:00:00 ?", "DQ"),
    ("10:00:00", "DNF"),
    ("10:00:00 ?", "DNF"),
    ("", "DNS"),
]
REASONS = ["", "W" * 80, "il " * 80, "山田太郎" * 20, "محدعلس " * 20, "🏊" * 40]

# In pixels.
CLEAR_SPACE = 6

PROBE = """
const box = element => element.getBoundingClientRect();
const spaceAround = (element, others) => Math.min(...others.filter(isLit).map(other =>
  Math.max(box(other).left - box(element).right, box(element).left - box(other).right)));

svg.style.width = '1280px';
svg.pauseAnimations();
svg.setCurrentTime(parseFloat(svg.querySelector('#clock animate').getAttribute('dur')) - 1);
for (const text of all('text')) text.style.fontFamily = font;

document.body.textContent = JSON.stringify(all('.lane').map((lane, index) => {
  const row = all('.row')[index], beside = all('text', lane), onBoard = all('text', row);
  const word = beside.pop(), remark = onBoard.pop();
  return {
    word: word.textContent,
    remark: remark.textContent,
    spaces: [
      spaceAround(lane.querySelector('.sign'), [...beside, ...all('.swimmer', lane)]),
      spaceAround(remark, onBoard),
      box(row.querySelector('rect')).right - box(remark).right,
    ],
  };
}));
"""

entries = [(times, word, reason) for times, word in SWIMS for reason in REASONS]
lines = [f"swimmer {'WIDE ' * 20}: {' '.join(entry)}" for entry in entries]
sheet = "\n".join(["pool 25m", "lengths 3", *lines])
for font in ["", "DejaVu Sans"]:
    lanes = chromium.measure(sheet, f"const font = '{font}'; {PROBE}")
    for (_, word, reason), seen in zip(entries, lanes, strict=True):
        assert seen["word"] == word, seen
        assert min(seen["spaces"]) >= CLEAR_SPACE, seen
        if reason:
            assert seen["remark"].startswith(f"{word}: ") and seen["remark"].endswith("…"), seen
        else:
            assert seen["remark"] == word, seen
