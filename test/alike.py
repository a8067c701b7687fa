#!/usr/bin/env python3
"""Compares the built program's warnings with a plain model's, and tries a month of many names."""
import os
import random
import re
import subprocess
import sys
import unicodedata

COUNT = int(sys.argv[1]) if len(sys.argv) > 1 else 50_000
HEADER = "region,branch,product,date,invoice,quantity,amount"
UNSEEN = [" ", "\u00a0", "\u3000", "\u200b", "\u200d", "\u00ad"]
LETTERS = ["e", "E", "\u00e9", "\u00c9", "e\u0301", "\u00df", "SS"]


def warnings(lines):
    command = [os.environ["PROGRAM"], "--month", "2026-12"]
    ran = subprocess.run(command, input=("\n".join(lines) + "\n").encode(), capture_output=True)
    assert ran.returncode == 0, ran.stderr
    text = re.sub(r"\\u\{(\w+)\}", lambda code: chr(int(code[1], 16)), ran.stderr.decode())
    return text.split("\n")[2:-1]


def look_alike(a, b):
    def plain(name):
        return unicodedata.normalize("NFC", "".join(c for c in name if c not in UNSEEN).upper())

    return a[:-1] == b[:-1] and plain(a[-1]) == plain(b[-1])


def model(lines):
    rows = [(number, line.split(",")) for number, line in enumerate(lines, 1) if line][1:]
    for depth, level in enumerate(["regions", "branches", "products"], 1):
        first_line = {tuple(cells[:depth]): number for number, cells in reversed(rows)}
        groups = sorted(first_line)
        for group in groups:
            alike = [other for other in groups if look_alike(group, other)]
            if len(alike) > 1 and alike[0] == group:
                names = (f'"{other[-1]}" (line {first_line[other]})' for other in alike)
                yield f"{level} look alike: {', '.join(names)}"


def random_month(draw):
    def name():
        return draw.choice(LETTERS) + draw.choice([""] + UNSEEN) + draw.choice("xXy")

    levels = [[name() for _ in range(size)] for size in (4, 5, 8)]
    lines = [HEADER]
    for _ in range(draw.randint(0, 120)):
        names = ",".join(map(draw.choice, levels))
        lines.append(f"{names},2026-12-{draw.randint(1, 31):02},A,1,1" if draw.randint(0, 9) else "")
    return lines


levels_seen = set()
for seed in range(40):
    month = random_month(random.Random(seed))
    expected = list(model(month))
    assert warnings(month) == expected, seed
    levels_seen.update(line.split()[0] for line in expected)
assert len(levels_seen) == 3

# Every product is in one branch, where comparing each pair of names would take far too long.
PAIRS = COUNT // 2
products = [f"{word} {number:07}" for word in ("Café", "café") for number in range(PAIRS)]
assert warnings([HEADER] + [f"N,B,{product},2026-12-01,A,1,1" for product in products]) == [
    f'products look alike: "{products[at]}" (line {at + 2}), '
    f'"{products[PAIRS + at]}" (line {PAIRS + at + 2})'
    for at in range(PAIRS)
]
