#!/usr/bin/env python3
"""Checks that a widened report is exactly what the old printer gives if its columns are as wide."""
import random
import sys
from decimal import Decimal
from pathlib import Path
from unittest.mock import patch

sys.dont_write_bytecode = True
sys.path.insert(0, str(Path(__file__).resolve().parent.parent / "legacy"))

import sales_report
from program import MONTH, run
from sales_report import AMOUNT_WIDTH, PAGE_WIDTH, QUANTITY_WIDTH, Sale, print_report

# Names are made of these. Some are long, and some look like asterisks, figures or other lines.
WORDS = ["a", "É", "🙂", "-", "*" * 9, "1  2.00", "Region: x", "Total for", 'a,"b"', "x" * 30]


def draw_sales(draw):
    def name():
        return " ".join(draw.choices(WORDS, k=draw.randint(1, 3)))

    groups = [[name(), name()] for _ in sales_report.LEVELS]
    max_quantity = draw.choice([10, 10**6, 10**7, 2**63 - 1])
    max_cents = draw.choice([100, 10**10, 10**11, 2**63 - 1])
    return [
        Sale(
            *map(draw.choice, groups),
            f"{MONTH}-0{draw.randint(1, 3)}",
            name(),
            draw.randint(-max_quantity, max_quantity),
            draw.randint(-max_cents, max_cents),
        )
        for _ in range(draw.choice([1, 3, 40]))
    ]


def print_with_room(sales, page_length):
    """Has the old printer print twice: to see what it puts in each column, and with room for it."""
    with patch.object(sales_report, "_column", wraps=sales_report._column) as column:
        print_report(MONTH, sales, page_length)
    cells = [call.args for call in column.call_args_list]
    quantity, amount = (
        max(usual, *(len(figure) for figure, width in cells if width == usual))
        for usual in (QUANTITY_WIDTH, AMOUNT_WIDTH)
    )
    page = PAGE_WIDTH + quantity - QUANTITY_WIDTH + amount - AMOUNT_WIDTH
    with patch.multiple(sales_report, QUANTITY_WIDTH=quantity, AMOUNT_WIDTH=amount, PAGE_WIDTH=page):
        return print_report(MONTH, sales, page_length)


widened = 0
for seed in range(100):
    draw = random.Random(seed)
    sales, page_length = draw_sales(draw), draw.randint(12, 30)
    rows = [[*sale[:-1], Decimal(sale.cents).scaleb(-2)] for sale in sales]
    report, _ = run(rows, "--page-length", page_length)
    assert report == print_with_room(sales, page_length), f"the report for seed {seed} differs"
    widened += report != print_report(MONTH, sales, page_length)
assert widened >= 50, f"only {widened} reports were widened"
