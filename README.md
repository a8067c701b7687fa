# salesreport

This command prints a month's sales as a paged plain-text report, grouped by region, branch and
product, with nested subtotals, repeated headings and carried-forward lines. It can also print a
summary with page numbers, or an excerpt for one region or branch.

It replaces the printer in an older Python module, [legacy/sales_report.py](legacy/sales_report.py).
Another department reads the figures back out of each report with that module's extractor, which
depends on the old layout. So every run calls the module, in a sandbox, and nothing is printed unless
the pages agree with the old printer's and the extractor recovers every sale.

## Printing a report
Building needs Stet, Python 3.11 or later and a C compiler. From the top of the project, these
commands build the program and print the nine sales in [test/december.csv](test/december.csv):

    stet build
    tmp/main --month 2026-12 --page-length 22 test/december.csv

The report has [three pages](test/december.txt), and this is the first:

    SALES REPORT FOR 2026-12                                          Page 1

    Region / Branch / Product / Sale                Quantity          Amount
    ------------------------------------------------------------------------
    Region: North
      Branch: Leeds
        Product: Bolts
          2026-12-01  INV-1001                         1,200        1,234.50
          2026-12-09  CRN-0017                           -50          -51.44
        Total for Bolts                                1,150        1,183.06
        Product: Washers
          2026-12-04  INV-1004                           800           64.80
        Total for Washers                                800           64.80
      Total for Leeds                                  1,950        1,247.86

      Branch: York
        Product: Nuts
          2026-12-02  INV-1003                         5,000          425.00
          2026-12-15  INV-1006                           250           21.25
    ------------------------------------------------------------------------
    Carried forward                                    7,200        1,694.11

The report goes to standard output, and the result of the checks goes to standard error:

    pages: 3; sales: 9, all recovered by the extractor
    the report is identical to the old printer's

The report differs from the old one only if a figure is wider than its column, which holds
`9,999,999` or `999,999,999.99`. The old printer shows asterisks there, and this one widens the
column. The comparison then allows just the added width, and a figure in place of a column of
asterisks if that figure is too wide for it. An invoice of over 27 characters pushes its figures out
of their columns, as in the old printer.

If you move the program, keep the folder main.foreign beside it. A million sales took 43 to 49
seconds on a machine with four cores, and over a gigabyte of memory. The time varies with the machine
and its load, and other runs have taken from 31 to 90 seconds.

## Options
| Option | What it does |
|-|-|
| `FILE` | Names the CSV file of sales. With no file, the command reads standard input. |
| `--month YYYY-MM` | Gives the month that the sales are from. It's required. |
| `--page-length LINES` | Sets the most lines on a page. It's 60 by default, and at least 12. |
| `--expect-sales N` | Prints nothing unless the file has this many sales. |
| `--expect-amount AMOUNT` | Prints nothing unless this is the file's grand total. |
| `--summary` | Prints a summary in place of the report. |
| `--region NAME` | Prints an excerpt for this region in place of the report. |
| `--branch NAME` | Narrows that excerpt to one branch of the region. |

### Catching a short export
The file of sales has no control total, so give one or both of these from the ledger. They're optional,
but **only they catch rows that were exported twice, a cut between rows, or a stray comma that leaves
the right number of cells.** That comma keeps the number of sales, so it takes the amount to catch it.

- `--expect-sales N` is the number of sales. Refunds and identical rows each count, and the header
  and blank lines don't.
- `--expect-amount AMOUNT` is the grand total, net of refunds. Write it as a sale's amount, such as
  `1234.5` or `-51.44`, with no commas and at most two decimal places.

If one differs from what was read, nothing is printed, and standard error names each that does:

    salesreport: sales: expected 20,000, but found 19,000
    salesreport: amount: expected 9,238,468.97, but found 8,770,832.43

### A summary with page numbers
`--summary` prints each branch's and region's total in place of the report, with its pages in the
report at the same `--page-length`, from its first heading to its subtotal. For the example above, it
begins like this below its title:

    Region / Branch                         Pages   Quantity          Amount
    ------------------------------------------------------------------------
    Region: North
      Leeds                                     1      1,950        1,247.86
      York                                    1-2      6,250          531.25
    Total for North                           1-2      8,200        1,779.11

It's paged as the report is, but is titled `SALES SUMMARY FOR` and ends `END OF SUMMARY`, so the
extractor refuses it. The month's report is still checked. Standard error begins `summary pages: 1`,
and the messages after that are about the report.

### An excerpt for a region or a branch
`--region NAME`, with or without `--branch NAME`, prints the report that those sales alone would
give, from page 1 down to the total of the region or branch that was asked for. So it has no grand
total, and a branch's has no total for its region, even if it's the only branch. Any later pages are
left out. It's titled `SALES EXCERPT FOR` and ends `END OF EXCERPT`, so the extractor refuses it.

The report behind it is checked in full, like any other. Standard error begins
`excerpt: 3 of 9 sales`, and the messages after that, with their count of pages, are about that report.

Names have to match exactly. If no sale does, nothing is printed, and any look-alike is named:

    salesreport: no sales for region "north"
    salesreport: region "North" looks like "north"

The whole file is still validated, compared with the expected figures and searched for look-alikes.
Each option may be given once, and neither with `--summary`. Write a name that begins with a dash as
`--region=-North`.

## The input
The input is CSV in UTF-8, with a header and then a row for each sale. A refund has negative figures.

    region,branch,product,date,invoice,quantity,amount
    North,Leeds,Bolts,2026-12-01,INV-1001,1200,1234.50

- **No cell may hold a line break,** whether a line feed or a carriage return, even in quotes, in an
  ignored column or in the header. A note of two lines can't be told from two stray quotes with a
  sale between them.
- **The last line has to end with a line break,** LF or CRLF, even if it's the header. Otherwise the
  file may have been cut short.
- **An amount has at most two digits after its point,** even if the rest are zeros, since `12.000`
  may mean twelve thousand.
- **A direction mark in a name is refused,** as a control character. It can't be seen, and may come
  with pasted text.

### Names that look alike
Names that differ only in case, in how an accent is encoded, or in spaces and invisible characters
are separate groups, each with its own subtotal. The report is printed as usual, and standard error
ends with a line for each set of them, which says where each group's first row is in the file:

    regions look alike: "North" (line 2), "north" (line 4)
    branches look alike: "New York" (line 2), "New\u{a0}York" (line 3)

If one of those lines can't be written in full, the exit code is 3, though the report was printed.

Regions are compared with each other, branches within one region, and products within one branch.
Invoices aren't compared. **Neither misspellings nor letters from another alphabet are caught,** so
there's no warning of "Cafe" beside "Café", or of a Cyrillic "о" in "North". Nor is there one for a
curly apostrophe beside a straight one, another kind of hyphen, or the Turkish `İ` beside `I` or `i`.

## Exit codes
| Exit code | Meaning |
|-|-|
| 0 | The report was checked, and it or its summary or excerpt was printed, with every warning |
| 1 | The sales are invalid or differ from an expected figure, or none matches an excerpt |
| 2 | An option is wrong, or the input can't be read |
| 3 | The output is incomplete, or a look-alike warning couldn't be written in full |
| 4 | The old printer or the extractor disagreed, so nothing was printed |
| 101 | The command or the Python crashed, as when Python runs out of memory |

## How sure it is

### What is proved
The proofs are about the printed text, and they start from the sales that were read.

In a **report**:
- Each sale appears once, with its date, invoice and figures, below its own region, branch and
  product on the same page. There are no other sales.
- Each region, branch and product has one subtotal, which is the sum of its sales, and the grand total
  is the sum of every sale. Names that differ are never merged into one group.
- Each later page begins by repeating the headings of just the groups that are still open.
- Figures are written in full, to the cent. A column is widened only as far as its figures need, and
  only for one outside `-999,999` to `9,999,999`, or `-99,999,999.99` to `999,999,999.99`.

An **excerpt** has the rows, page breaks and columns of the report that just the chosen sales would
give, down to the total that was asked for. It has each of those sales once, and no other. Every total
on it is that of the same group in the whole file.

A **summary** has each of the report's totals but the products', once and in order. A group's pages
run from its first heading to its subtotal. Each region's and branch's total is below its region's
heading on the same page, and a branch's name is there in full.

In **all three**:
- No page is longer than the page length, and none ends with a heading.
- Each page brings forward exactly what the one before it carried forward, which is the sum of the
  sales so far, or in a summary, of the branches.
- Each page's title says whether it's from a report, an excerpt or a summary.

Of the **whole file**:
- It doesn't stop in the middle of a line, and every sale is from the month that was asked for.
- Its sales come to each expected figure, and giving those figures doesn't change the report.
- Each set of names that's found to look alike gets a warning, and the exit code is only 0 if every
  warning was written in full.

### What is checked on every run
It's proved that nothing is printed unless the report, or the one behind an excerpt or a summary, has
passed these checks:
- If its figures fit, it's the old printer's report, byte for byte. That covers what the proofs leave
  out: most of a page's header, the lines of dashes, the words Region, Branch and Product, the name
  after `Total for`, the order of the rows, the blank lines, and that a page is filled before it breaks.
- If they don't fit, it has as many lines, with each heading unchanged and on the same line. Any other
  line differs only in spacing, unless the old one is dashes or has asterisks.
- The extractor accepts it, and finds each sale once and nothing else.

### What is only tested
- Reading the CSV is only tested, including that each line is blank or one sale. So on a real run,
  only the expected figures can catch a row that's lost or misread.
- Tests show that valid sales pass the checks and cause no panic. The proofs would still hold if the
  command refused them.
- [test/widened.py](test/widened.py) tests that a widened report differs by no more than the added
  width and the restored figures.
- [test/summary.py](test/summary.py) tests a summary's widths, blank lines and page breaks.
- [test/alike.py](test/alike.py) tests which names are found to look alike, and the warnings' words,
  line numbers and order.
- Other tests cover an excerpt's or a summary's page headers, its lines of dashes, its names after
  `Total for`, and that the extractor refuses it.
- The options, the other exit codes, the messages, all of the Python and the conversion of sales to
  and from it are only tested too.

## Working on it
`stet prove --thorough` proves the claims, and `stet test --thorough --scripts` runs all of the tests.
[NOTES.md](NOTES.md) has the rules that must always hold, and the finer ones that aren't given here.

| In src/ | What it does |
|-|-|
| main | Reads the options, runs the steps below and chooses the exit code. |
| sales, sales_csv | Say what a sale is, and read sales from CSV. |
| ledger, alike, excerpt | Compare the expected figures, find look-alikes and choose an excerpt's sales. |
| outline, paging, report_layout | Work out a report's rows, its page breaks and the line for each row. |
| contents, summary_paging, summary_layout | Do the same for a summary. |
| frame, columns, figures | Write what every page shares: its header, its footer and its figures. |
| report, summary | Put those steps together. |
| legacy, compare | Call the older module, and compare its report with the new one. |
| meaning, proofs/ | Define what rows mean for the claims, and hold the lemmas. |

A module's tests are beside it, and the whole command's are in src/command/. The scripts in test/ run
the built program.
