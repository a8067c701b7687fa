#!/usr/bin/env python3
"""Tests the older module by itself, since the command is judged by it."""
import sys
import unittest
from pathlib import Path

sys.dont_write_bytecode = True
sys.path.insert(0, str(Path(__file__).resolve().parent.parent / "legacy"))

from sales_report import ReportError, Sale, extract, print_report

SALES = [
    Sale("North", "Leeds", "Bolts", "2026-12-01", "A-1", 1200, 123450),
    Sale("North", "Leeds", "Bolts", "2026-12-09", "A-2", -1, -5),
    Sale("North", "York", "Nuts", "2026-12-02", "B-1", 3, 700),
]

REPORT = """\
SALES REPORT FOR 2026-12                                          Page 1

Region / Branch / Product / Sale                Quantity          Amount
------------------------------------------------------------------------
Region: North
  Branch: Leeds
    Product: Bolts
      2026-12-01  A-1                              1,200        1,234.50
      2026-12-09  A-2                                 -1           -0.05
    Total for Bolts                                1,199        1,234.45
  Total for Leeds                                  1,199        1,234.45
------------------------------------------------------------------------
Carried forward                                    1,199        1,234.45
\f\
SALES REPORT FOR 2026-12                                          Page 2

Region / Branch / Product / Sale                Quantity          Amount
------------------------------------------------------------------------
Brought forward                                    1,199        1,234.45
Region (continued): North
  Branch: York
    Product: Nuts
      2026-12-02  B-1                                  3            7.00
    Total for Nuts                                     3            7.00
  Total for York                                       3            7.00
Total for North                                    1,202        1,241.45

GRAND TOTAL                                        1,202        1,241.45
------------------------------------------------------------------------
END OF REPORT
"""


class Printer(unittest.TestCase):
    def test_headings_move_to_the_page_of_their_first_sale(self):
        self.assertEqual(print_report("2026-12", SALES, 17), REPORT)

    def test_sales_are_sorted(self):
        self.assertEqual(print_report("2026-12", reversed(SALES), 17), REPORT)

    def test_a_page_is_filled_to_its_last_line(self):
        first_page = print_report("2026-12", SALES, 18).split("\f")[0]
        self.assertEqual(first_page.count("\n"), 18)

    def test_a_figure_that_does_not_fit_becomes_asterisks(self):
        widest = print_report("2026-12", [SALES[0]._replace(cents=99_999_999_999)])
        self.assertIn("1,200  999,999,999.99\n", widest)
        too_wide = print_report("2026-12", [SALES[0]._replace(cents=100_000_000_000)])
        self.assertIn("1,200  **************\n", too_wide)


class Extractor(unittest.TestCase):
    def expect_refused(self, report, message):
        with self.assertRaises(ReportError) as caught:
            extract(report)
        self.assertEqual(str(caught.exception), message)

    def test_every_sale_is_recovered(self):
        self.assertEqual(extract(REPORT), SALES)
        self.assertEqual(extract(print_report("2026-12", [])), [])

    def test_damage_is_noticed(self):
        for before, after, message in [
            ("-0.05", "-0.06", "page 1: Total for Bolts isn't the sum of its sales"),
            (".45\n\f", ".46\n\f", "page 1: Carried forward isn't the sum of the sales so far"),
            (".45\nReg", ".46\nReg", "page 2: Brought forward isn't the sum of the sales so far"),
            ("241.45\n-", "241.46\n-", "page 2: GRAND TOTAL isn't the sum of its sales"),
            ("234.45\n-", "234.45\n  Branch: York\n-", "page 1: a heading is stranded"),
            ("Region (continued): North\n", "", "page 2: a heading is out of place"),
            ("    Product: Nuts\n", "", "page 2: a sale's headings are missing"),
            ("Page 2", "Page 3", "page 2: the page's title or number is wrong"),
            ("7.00", "****", "page 2: expected a quantity and an amount"),
        ]:
            with self.subTest(message):
                self.expect_refused(REPORT.replace(before, after), message)

    def test_a_report_that_is_cut_anywhere_is_refused(self):
        for size in range(len(REPORT)):
            self.assertRaises(ReportError, extract, REPORT[:size])


if __name__ == "__main__":
    unittest.main()
