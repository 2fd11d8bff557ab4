#!/usr/bin/env python3
"""Runs very large races through the built program, and checks their SVG, splits and legs."""
import os
import random
import subprocess
from pathlib import Path
from xml.etree import ElementTree


def check(swimmers, lengths, seconds_per_length):
    rng = random.Random(1)
    lines = ["pool 25m", f"lengths {lengths}", f"record Ida: {lengths * seconds_per_length}"]
    missed = 0
    for swimmer in range(swimmers):
        clock, times = 0, []
        for wall in range(lengths):
            clock += seconds_per_length * rng.uniform(0.95, 1)
            times.append("?" if wall > 0 and rng.random() < 0.1 else f"{clock:.2f}")
        missed += times.count("?")
        lines.append(f"swimmer <S&{swimmer}>: {' '.join(times)}")
    lines.append(f"swimmer Untimed: {' '.join('?' * lengths)}")
    steady = [str((wall + 1) * seconds_per_length) for wall in range(lengths)]
    lines.append(f"swimmer Disqualified: {' '.join(steady)} DQ {'<why&> ' * 10_000}")
    lines.append(f"swimmer Stopped: {' '.join(steady[:-1])} DNF")
    lines.append("swimmer Absent: DNS")
    Path("sheet").write_text("\n".join(lines))

    command = [os.environ["PROGRAM"], "sheet"]
    subprocess.run([*command, "-o", "race.svg"], check=True)
    assert len(ElementTree.parse("race.svg").findall(".//*[@class='lane']")) == swimmers + 4
    splits = subprocess.check_output([*command, "--results"], text=True).split("\n\n")[2]
    assert splits.count("~") == missed
    assert splits.count("?") == lengths
    assert splits.count("-") == 1 + lengths


def check_legs(teams, legs):
    rng = random.Random(1)
    lines = ["pool 25m", f"lengths {legs}", f"legs {legs}"]
    swims = []
    for team in range(teams):
        lines.append(f"team T{team}")
        clock = 0
        for leg in range(legs):
            hundredths = rng.randint(1900, 2000)
            clock += hundredths
            lines.append(f"swimmer S{leg}: {clock / 100:.2f}")
            swims.append((leg, hundredths, team))
    Path("sheet").write_text("\n".join(lines))

    printed = subprocess.check_output([os.environ["PROGRAM"], "sheet", "--legs"], text=True)
    rows = printed.split("\n\n")[1].splitlines()[1:]
    assert [row.split()[2:5] for row in rows] == [
        [f"S{leg}", f"T{team}", f"{hundredths / 100:.2f}"] for leg, hundredths, team in sorted(swims)
    ]


check(swimmers=100, lengths=60, seconds_per_length=20)  # A whole club swims 1500 m.
check(swimmers=4, lengths=4319, seconds_per_length=20)  # Nearly 24 hours.
check(swimmers=1, lengths=1, seconds_per_length=15)
check_legs(teams=2000, legs=4)
check_legs(teams=4, legs=4319)  # Nearly 24 hours.
