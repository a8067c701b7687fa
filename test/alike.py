#!/usr/bin/env python3
"""Compares the built program's warnings with a plain model's, and tries a month of many names."""
import random
import re
import sys
import unicodedata

from program import run

COUNT = int(sys.argv[1]) if len(sys.argv) > 1 else 50_000
UNSEEN = [" ", "\u00a0", "\u3000", "\u200b", "\u200d", "\u00ad"]
LETTERS = ["e", "E", "\u00e9", "\u00c9", "e\u0301", "\u00df", "SS"]


def warnings(rows):
    _, messages = run(rows)
    text = re.sub(r"\\u\{(\w+)\}", lambda code: chr(int(code[1], 16)), messages)
    return text.split("\n")[2:-1]


def look_alike(a, b):
    def plain(name):
        return unicodedata.normalize("NFC", "".join(c for c in name if c not in UNSEEN).upper())

    return a[:-1] == b[:-1] and plain(a[-1]) == plain(b[-1])


def model(rows):
    numbered = [(number, cells) for number, cells in enumerate(rows, 2) if cells]
    for depth, level in enumerate(["regions", "branches", "products"], 1):
        first_line = {tuple(cells[:depth]): number for number, cells in reversed(numbered)}
        groups = sorted(first_line)
        for group in groups:
            alike = [other for other in groups if look_alike(group, other)]
            if len(alike) > 1 and alike[0] == group:
                names = (f'"{other[-1]}" (line {first_line[other]})' for other in alike)
                yield f"{level} look alike: {', '.join(names)}"


def random_rows(draw):
    def name():
        return draw.choice(LETTERS) + draw.choice([""] + UNSEEN) + draw.choice("xXy")

    levels = [[name() for _ in range(size)] for size in (4, 5, 8)]
    rows = []
    for _ in range(draw.randint(0, 120)):
        names = list(map(draw.choice, levels))
        is_blank = draw.randint(0, 9) == 0
        rows.append([] if is_blank else [*names, f"2026-12-{draw.randint(1, 31):02}", "A", 1, 1])
    return rows


levels_seen = set()
for seed in range(40):
    rows = random_rows(random.Random(seed))
    expected = list(model(rows))
    assert warnings(rows) == expected, seed
    levels_seen.update(line.split()[0] for line in expected)
assert len(levels_seen) == 3

# Every product is in one branch, where comparing each pair of names would take far too long.
PAIRS = COUNT // 2
products = [f"{word} {number:07}" for word in ("Café", "café") for number in range(PAIRS)]
assert warnings([["N", "B", product, "2026-12-01", "A", 1, 1] for product in products]) == [
    f'products look alike: "{products[at]}" (line {at + 2}), '
    f'"{products[PAIRS + at]}" (line {PAIRS + at + 2})'
    for at in range(PAIRS)
]
