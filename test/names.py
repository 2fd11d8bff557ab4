#!/usr/bin/env python3
"""Measures in Chromium how much space each name leaves before whatever is to its right."""
import random
import re
import string

import chromium

CAPITALS = """
pool 25m
lengths 4
heat 1
swimmer WOODWARD-MAWSON Emma: 14.20 30.45 47.00 ?
swimmer ALEXANDRA MONTGOMERY-HOWARD: 13.91 30.42 47.42 1:04.00
"""

ALPHABETS = [
    string.ascii_uppercase,
    string.ascii_lowercase,
    string.digits + "!\"$%'()*,-./;=@[\\]^_`{|}~",
    "WM",
    "il",
    ["É", "Ø", "Æ", "ß", "ł", "ệ", "e\u0308"],
    "ЖШЩЮФАБВабвгджΩΜαβ",
    "山田太郎김민준",
    "محدعلسشאבג﷽",
    ["🏊", "🦈", "🇸🇪", "🏊\u200d♀\ufe0f"],
    "\x01\x02",
]

# In pixels. It's wider than the space between two words.
CLEAR_SPACE = 6

# A text that's hidden can still be measured, so this covers every moment of the replay.
PROBE = """
const drawn = (selector, root) => all(selector, root)
  .filter(element => element.tagName != 'text' || element.textContent);
const xOf = element => Number(element.getAttribute('x'));

const measure = (names, neighbors) => names.map(name => {
  const box = name.getBBox();
  const edges = neighbors.filter(other => xOf(other) > xOf(name)).map(other => other.getBBox().x);
  name.removeAttribute('textLength');
  return {
    text: name.textContent,
    size: parseFloat(getComputedStyle(name).fontSize),
    space: Math.min(...edges) - (box.x + box.width),
    width: box.width,
    naturalWidth: name.getBBox().width,
  };
});

document.body.textContent = JSON.stringify([
  measure(drawn(':scope > .title, :scope > .record'), drawn('#clock text')),
  ...all('.lane').map(lane =>
    measure(drawn('.strong, .small', lane), [...drawn('text', lane), ...all('#pool')])),
  ...all('.row').map(row =>
    measure(drawn(':scope > .strong, :scope > .small', row), drawn('text, rect', row))),
].flat());
"""


def check(sheet, font=""):
    restyle = f"""
      for (const text of document.querySelectorAll('text:not(.clock)')) {{
        text.style.fontFamily = '{font}';
      }}
    """
    names = chromium.measure(sheet, restyle + PROBE)
    crowded = [name for name in names if name["space"] < CLEAR_SPACE]
    assert not crowded, f"{len(crowded)} of {len(names)} names are crowded: {crowded}"

    printable = re.sub("[\x01\x02]", "\ufffd", sheet)  # XML has no control characters.
    written = re.findall(r"^(?:title|heat|team|swimmer|record) ([^:\n]*)", printable, re.M)
    for name in names:
        words = re.sub(r"^(Club record \S+|Heat|\+\S+) ", "", name["text"])
        if words.endswith("…"):
            assert any(whole.startswith(words[:-1]) for whole in written), name
            assert name["space"] < CLEAR_SPACE + 2 * name["size"], f"more would fit: {name}"
        else:
            assert words in [*written, "Race replay"], name

        # In the intended font, holding a name to its measured width hardly changes it.
        if not font and words.removesuffix("…").isascii():
            assert abs(name["width"] - name["naturalWidth"]) < 2 + 0.05 * name["width"], name

    return names


def made_up_sheet(rng, lengths, legs, seconds_per_length):
    def name():
        letters = rng.choice(ALPHABETS)
        words = rng.choice([1, 2, 3, 4, 30])
        return " ".join("".join(rng.choices(letters, k=rng.randint(1, 12))) for _ in range(words))

    def time(wall):
        is_missed = wall > 0 and rng.random() < 0.3
        return "?" if is_missed else f"{(wall + rng.uniform(0.6, 1)) * seconds_per_length:.2f}"

    lines = [f"title {name()} {'WIDE ' * 20}END", "pool 25m", f"lengths {lengths}", f"legs {legs}"]
    lines.append(f"record {name()} {'WIDE ' * 20}END: {lengths * seconds_per_length}")
    for lane in range(40):
        if lane >= 10:
            lines.append(f"heat {name()}")
        if legs > 1:
            lines.append(f"team {name()}")
        times = ["?" if lane % 8 == 7 else time(wall) for wall in range(lengths)]
        size = lengths // legs
        for first in range(0, lengths, size):
            takeover = rng.choice(["", "+0.30", "+2.50"]) if first > 0 else ""
            lines.append(f"swimmer {name()}: {takeover} {' '.join(times[first : first + size])}")

    return "\n".join(lines)


assert len(check(CAPITALS)) == 9

rng = random.Random(1)
for lengths, legs, seconds_per_length in [(1, 1, 15), (4, 1, 18), (4, 2, 18), (4, 2, 15_000)]:
    # DejaVu Sans is much wider, and is what a viewer may get who has no Helvetica or Arial.
    for font in ["", "DejaVu Sans"]:
        check(made_up_sheet(rng, lengths, legs, seconds_per_length), font)
