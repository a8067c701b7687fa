#!/usr/bin/env python3
"""Compares the built program's summaries with a plain model, which reads the report's own text."""
import random
import sys
from collections import Counter
from decimal import Decimal

from program import run

COUNT = int(sys.argv[1]) if len(sys.argv) > 1 else 30_000

# Some look like each other or like other lines, and some are at the edge of the label's column.
NAMES = ["a", "A", "Region: a", "1  2.00"]
NAMES += ["é" * 22, "é" * 23, "🙂" * 30, "x" * 31, "x" * 21 + " y"]


def read_report(report):
    """Returns each region as its name, branches and cells, and then the grand total's cells."""
    regions = []
    for number, page in enumerate(report.split("\f"), 1):

        def cells(first, line):
            return [str(first) if first == number else f"{first}-{number}", *line.split()[-2:]]

        for line in page.split("\n"):
            if line.startswith("Region: "):
                region, region_page, branches = line.removeprefix("Region: "), number, []
            elif line.startswith("  Branch: "):
                branch, branch_page = line.removeprefix("  Branch: "), number
            elif line.startswith("  Total for "):
                branches.append((branch, cells(branch_page, line)))
            elif line.startswith("Total for "):
                regions.append((region, branches, cells(region_page, line)))
            elif line.startswith("GRAND TOTAL"):
                return regions, cells(1, line)


def blocks(regions, grand_total):
    """Yields lines that stay together, with the region that's open above them and what they add.

    A line is either a text, or a label and three cells.
    """
    for region, branches, total in regions:
        for count, (branch, cells) in enumerate(branches, 1):
            name = f"  {branch}"
            lines = [[name, *cells]] if len(name) <= 32 else [name, ["", *cells]]
            if count == 1:
                lines.insert(0, f"Region: {region}")
            if count == len(branches):
                lines.append([f"Total for {region}"[:32], *total])
            added = [int(cell.replace(",", "").replace(".", "")) for cell in cells[1:]]
            yield lines, region if count > 1 else None, added
    yield [["GRAND TOTAL", *grand_total]], None, [0, 0]


def model(report, page_length):
    pages, feet, quantity, cents = [[]], [], 0, 0
    for lines, open_region, added in blocks(*read_report(report)):
        gap = [""] if pages[-1] and not open_region else []
        if 4 + len(pages[-1] + gap + lines) + 2 <= page_length:
            pages[-1] += gap + lines
        else:
            so_far = ["", f"{quantity:,}", f"{Decimal(cents).scaleb(-2):,}"]
            feet.append(["Carried forward", *so_far])
            repeated = [f"Region (continued): {open_region}"] if open_region else []
            pages.append([["Brought forward", *so_far], *repeated, *lines])
        quantity, cents = quantity + added[0], cents + added[1]
    feet.append("END OF SUMMARY")

    entries = [line for page in pages + [feet] for line in page if isinstance(line, list)]
    widths = [max(map(len, column)) for column in zip(*entries)]
    widths = list(map(max, widths, [32, 11, 9, 14]))
    width = sum(widths) + 6

    def written(line):
        if isinstance(line, list):
            line = "  ".join([line[0].ljust(32), *map(str.rjust, line[1:], widths[1:])])
        return line + "\n"

    sheets = []
    for number, (page, foot) in enumerate(zip(pages, feet), 1):
        title = "SALES SUMMARY FOR 2026-12" + f"Page {number}".rjust(width - 25)
        top = [title, "", ["Region / Branch", "Pages", "Quantity", "Amount"], "-" * width]
        sheets.append("".join(map(written, top + page + ["-" * width, foot])))
    return "\f".join(sheets)


def check(rows, page_length):
    report, messages = run(rows, "--page-length", page_length)
    expected = model(report, page_length)
    notice = f"summary pages: {expected.count(chr(12)) + 1}\n"
    assert run(rows, "--page-length", page_length, "--summary") == (expected, notice + messages)
    return expected


def random_rows(draw):
    regions, branches = (draw.sample(NAMES, draw.randint(1, most)) for most in (4, len(NAMES)))
    max_quantity = draw.choice([10, 10**6, 2**63 - 1])
    max_cents = draw.choice([100, 10**10, 2**63 - 1])
    return [
        [
            *map(draw.choice, [regions, branches, NAMES[:3]]),
            "2026-12-01",
            "A",
            draw.randint(-max_quantity, max_quantity),
            Decimal(draw.randint(-max_cents, max_cents)).scaleb(-2),
        ]
        for _ in range(draw.choice([1, 5, 20, 80]))
    ]


seen = Counter()
for seed in range(80):
    draw = random.Random(seed)
    summary = check(random_rows(draw), draw.randint(12, 20))
    seen.update(mark for mark in ["(continued)", "-" * 73, "\n" + " " * 33] if mark in summary)
assert len(seen) == 3 and min(seen.values()) >= 10, seen

# Each sale is its own region, so the report and the summary are as long as they can be.
check([[f"R{number}", "B", "P", "2026-12-01", "A", 1, "0.01"] for number in range(COUNT)], 12)
