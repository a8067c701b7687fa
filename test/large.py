#!/usr/bin/env python3
"""Runs the built program on a large month, with figures that fit and figures that don't."""
import os
import random
import subprocess
import sys

COUNT = int(sys.argv[1]) if len(sys.argv) > 1 else 100_000


def check_excerpt(command, rows, prefix, label):
    """An excerpt is the report of a file that has only its own rows, down to its own total."""
    chosen = [row for row in rows if row.startswith(prefix)]
    text = "".join(rows[:1] + chosen)
    alone = subprocess.run(command[:3], input=text, capture_output=True, text=True)
    ran = subprocess.run(command, input="".join(rows), capture_output=True, text=True)
    assert (alone.returncode, ran.returncode) == (0, 0), ran.stderr
    assert ran.stderr == f"excerpt: {len(chosen)} of {COUNT} sales\n{alone.stderr}"
    retitled = alone.stdout.replace("REPORT FOR 2026-12 ", "EXCERPT FOR 2026-12")
    end = retitled.index("\n", retitled.index(f"\n{label} ") + 1)
    rule = retitled.split("\n")[3]
    assert ran.stdout == f"{retitled[:end]}\n{rule}\nEND OF EXCERPT\n"


def check(max_amount, expected_notice):
    draw = random.Random(1).randint
    rows, total = ["region,branch,product,date,invoice,quantity,amount\n"], 0
    for number in range(COUNT):
        amount = draw(-max_amount // 10, max_amount)
        total += amount
        groups = f"R{draw(1, 8)},B{draw(1, 20)},P{draw(1, 200)}"
        rows.append(f"{groups},2026-12-{draw(1, 31):02},INV-{number},1,{amount}.00\n")

    command = [os.environ["PROGRAM"], "--month", "2026-12"]
    command += ["--expect-sales", str(COUNT), "--expect-amount", str(total)]
    ran = subprocess.run(command, input="".join(rows), capture_output=True, text=True)
    assert ran.returncode == 0 and expected_notice in ran.stderr, ran.stderr
    assert ran.stdout.count("INV-") == COUNT
    assert max(page.count("\n") for page in ran.stdout.split("\f")) == 60
    assert ran.stdout.split("\n")[-4].split() == ["GRAND", "TOTAL", f"{COUNT:,}", f"{total:,}.00"]

    check_excerpt(command + ["--region=R1"], rows, "R1,", "Total for R1")
    check_excerpt(command + ["--region=R1", "--branch=B1"], rows, "R1,B1,", "  Total for B1")

    short = subprocess.run(command, input="".join(rows[:-1000]), capture_output=True, text=True)
    assert (short.returncode, short.stdout) == (1, "")
    assert f"sales: expected {COUNT:,}, but found {COUNT - 1000:,}\n" in short.stderr
    assert f"amount: expected {total:,}.00, but found " in short.stderr


check(1_000, "identical to the old printer's")
check(1_000_000_000, "the pages were widened")
