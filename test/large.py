#!/usr/bin/env python3
"""Runs the built program on a large month, with figures that fit and figures that don't."""
import random
import sys

from program import run

COUNT = int(sys.argv[1]) if len(sys.argv) > 1 else 100_000


def check_excerpt(rows, options, names, label):
    """An excerpt is the report of a file that has only its own rows, down to its own total."""
    chosen = [row for row in rows if row[: len(names)] == names]
    report, report_messages = run(chosen)
    excerpt, messages = run(rows, *options)
    assert messages == f"excerpt: {len(chosen)} of {COUNT} sales\n{report_messages}"
    retitled = report.replace("REPORT FOR 2026-12 ", "EXCERPT FOR 2026-12")
    end = retitled.index("\n", retitled.index(f"\n{label} ") + 1)
    rule = retitled.split("\n")[3]
    assert excerpt == f"{retitled[:end]}\n{rule}\nEND OF EXCERPT\n"


def check(max_amount, expected_notice):
    draw = random.Random(1).randint
    rows, total = [], 0
    for number in range(COUNT):
        amount = draw(-max_amount // 10, max_amount)
        total += amount
        groups = [f"R{draw(1, 8)}", f"B{draw(1, 20)}", f"P{draw(1, 200)}"]
        rows.append([*groups, f"2026-12-{draw(1, 31):02}", f"INV-{number}", 1, f"{amount}.00"])

    figures = ["--expect-sales", COUNT, "--expect-amount", total]
    report, messages = run(rows, *figures)
    assert expected_notice in messages, messages
    assert report.count("INV-") == COUNT
    assert max(page.count("\n") for page in report.split("\f")) == 60
    assert report.split("\n")[-4].split() == ["GRAND", "TOTAL", f"{COUNT:,}", f"{total:,}.00"]

    check_excerpt(rows, figures + ["--region=R1"], ["R1"], "Total for R1")
    check_excerpt(rows, figures + ["--region=R1", "--branch=B1"], ["R1", "B1"], "  Total for B1")

    output, messages = run(rows[:-1000], *figures, exit_code=1)
    assert output == ""
    assert f"sales: expected {COUNT:,}, but found {COUNT - 1000:,}\n" in messages
    assert f"amount: expected {total:,}.00, but found " in messages


check(1_000, "identical to the old printer's")
check(1_000_000_000, "the pages were widened")
