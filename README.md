# salesreport

Prints a month's sales as a paged plain-text report, grouped by region, branch and product, with
nested subtotals, repeated headings and carried-forward lines.

It replaces the printer in the older Python module, [legacy/sales_report.py](legacy/sales_report.py).
On every run it calls that module, in a sandbox, to compare its pages with the old printer's and to
confirm that the extractor recovers every sale.

## Running it
Building needs Python 3.11 or later and a C compiler. Keep the folder main.foreign beside the program.

    stet build
    tmp/main --month 2026-12 --page-length 22 test/december.csv

That prints [test/december.txt](test/december.txt), and says on standard error:

    pages: 3; sales: 9, all recovered by the extractor
    the report is identical to the old printer's

`--page-length` is 60 by default, and at least 12. With no file, it reads standard input. The input
is CSV in UTF-8, where a refund has negative figures:

    region,branch,product,date,invoice,quantity,amount
    North,Leeds,Bolts,2026-12-01,INV-1001,1200,1234.50

The report differs from the old one only if a figure is wider than its column, which holds
`9,999,999` or `999,999,999.99`. The old printer shows asterisks there, and this one widens the
column. The comparison then ignores spacing, the length of rules and the starred figures.

| Exit code | Meaning |
|-|-|
| 0 | The report was checked and printed |
| 1 | The sales are invalid |
| 2 | An option is wrong, or the input can't be read |
| 3 | The output is incomplete |
| 4 | The old printer or the extractor disagreed, so nothing was printed |

A million sales take about 25 seconds, and over a gigabyte of memory.

## How sure it is
**Proved,** of the pages before they're turned into text:
- No page ends with a heading, whether new or repeated.
- Each page brings forward exactly what the page before it carried forward. That amount starts at
  zero, and grows by exactly the sales on each page.
- Each page's rows leave room for its header and footer within the page length.

**Checked on every run,** with a proof that no report is printed without these checks:
- The report is the old printer's, byte for byte, unless the command says that figures were too wide.
- The extractor accepts the report, and finds each sale that was read, once, and nothing else.

**Only tested:** reading the CSV, turning pages into text, the looser comparison of a widened report,
that valid sales always pass the checks, and all of the Python. Subtotals aren't proved, but the
extractor adds each one up again on every run.
