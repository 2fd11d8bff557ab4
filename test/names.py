#!/usr/bin/env python3
"""Measures in Chromium how much space each name leaves before whatever is to its right."""
import chromium

CAPITALS = """
pool 25m
lengths 4
heat 1
swimmer WOODWARD-MAWSON Emma: 14.20 30.45 47.00 ?
swimmer ALEXANDRA MONTGOMERY-HOWARD: 13.91 30.42 47.42 1:04.00
"""

# In pixels. It's wider than the space between two words.
CLEAR_SPACE = 6

# A text that's hidden can still be measured, so this covers every moment of the replay.
PROBE = """
const svg = document.querySelector('svg');
const all = (selector, root = svg) => [...root.querySelectorAll(selector)]
  .filter(element => element.tagName != 'text' || element.textContent);
const xOf = element => Number(element.getAttribute('x'));

const measure = (names, neighbors) => names.map(name => {
  const box = name.getBBox();
  const edges = neighbors.filter(other => xOf(other) > xOf(name)).map(other => other.getBBox().x);
  return { text: name.textContent, space: Math.min(...edges) - (box.x + box.width) };
});

document.body.textContent = JSON.stringify([
  measure(all(':scope > .title, :scope > .record'), all('#clock text')),
  ...all('.lane').map(lane =>
    measure(all('.strong, .small', lane), [...all('text', lane), ...all('#pool')])),
  ...all('.row').map(row =>
    measure(all(':scope > .strong, :scope > .small', row), all('text, rect', row))),
].flat());
"""


def check(sheet):
    names = chromium.measure(sheet, PROBE)
    crowded = [name for name in names if name["space"] < CLEAR_SPACE]
    assert not crowded, crowded
    return names


assert len(check(CAPITALS)) == 9
