# salesreport

Prints a month's sales as a paged plain-text report, grouped by region, branch and product, with
nested subtotals, repeated headings and carried-forward lines. It can print a summary with page
numbers in its place, or an excerpt for one region or branch.

It replaces the printer in the older Python module, [legacy/sales_report.py](legacy/sales_report.py).
On every run it calls that module, in a sandbox, to compare its pages with the old printer's and to
confirm that the extractor recovers every sale.

## Running it
Building needs Python 3.11 or later and a C compiler. Keep the folder main.foreign beside the program.

    stet build
    tmp/main --month 2026-12 --page-length 22 test/december.csv

That prints [test/december.txt](test/december.txt), and says on standard error:

    pages: 3; sales: 9, all recovered by the extractor
    the report is identical to the old printer's

`--page-length` is 60 by default, and at least 12. With no file, it reads standard input. The input
is CSV in UTF-8, where a refund has negative figures:

    region,branch,product,date,invoice,quantity,amount
    North,Leeds,Bolts,2026-12-01,INV-1001,1200,1234.50

- **No cell may hold a line break,** whether a line feed or a carriage return, even in quotes, in an
  ignored column or in the header. A note of two lines can't be told from two stray quotes with a
  sale between them.
- **The last line has to end with a line break,** LF or CRLF, even if it's the header. Otherwise the
  file may have been cut short.
- **An amount has at most two digits after its point,** even if the rest are zeros, since `12.000`
  may mean twelve thousand.
- **A direction mark in a name is refused,** as a control character. It can't be seen, and may come
  with pasted text.

An invoice of over 27 characters pushes its figures out of their columns, as in the old printer.

The report differs from the old one only if a figure is wider than its column, which holds
`9,999,999` or `999,999,999.99`. The old printer shows asterisks there, and this one widens the
column. The comparison then allows just the added width, and a figure in place of a column of
asterisks if that figure is too wide for it.

### Catching a short export
The export has no control total, so give either or both of these from the ledger. They're optional,
but **only they catch rows that were exported twice, a cut between rows, or a stray comma that leaves
the right number of cells.** That comma keeps the number of sales, so it takes the amount to catch it.

- `--expect-sales N` is the number of sales. Refunds and identical rows each count, and the header
  and blank lines don't.
- `--expect-amount AMOUNT` is the grand total, net of refunds. Write it as a sale's amount, such as
  `1234.5` or `-51.44`, with no commas and at most two decimal places.

If one differs from what was read, nothing is printed, and standard error names each that does:

    salesreport: sales: expected 20,000, but found 19,000
    salesreport: amount: expected 9,238,468.97, but found 8,770,832.43

### Names that look alike
Names that differ only in case, in how an accent is encoded, or in spaces and invisible characters
are separate groups, each with its own subtotal. The report is printed as usual, and standard error
ends with a line for each set of them, which says where each group's first row is in the file:

    regions look alike: "North" (line 2), "north" (line 4)
    branches look alike: "New York" (line 2), "New\u{a0}York" (line 3)

If one of those lines can't be written in full, the exit code is 3, though the report was printed.

Regions are compared with each other, branches within one region, and products within one branch.
Invoices aren't compared. **Neither misspellings nor letters from another alphabet are caught,** so
there's no warning of "Cafe" beside "Café", or of a Cyrillic "о" in "North". Nor is there one for a
curly apostrophe beside a straight one, another kind of hyphen, or the Turkish `İ` beside `I` or `i`.

### A summary with page numbers
`--summary` prints each branch's and region's total in place of the report, with its pages in the
report at the same `--page-length`, from its first heading to its subtotal. For the example above:

    Region / Branch                         Pages   Quantity          Amount
    ------------------------------------------------------------------------
    Region: North
      Leeds                                     1      1,950        1,247.86
      York                                    1-2      6,250          531.25
    Total for North                           1-2      8,200        1,779.11

It's paged as the report is, but is titled `SALES SUMMARY FOR` and ends `END OF SUMMARY`, so the
extractor refuses it. The month's report is still checked. Standard error begins `summary pages: 1`,
and the messages after that are about the report.

### An excerpt for a region or a branch
`--region NAME`, with or without `--branch NAME`, prints the report that those sales alone would
give, from page 1 down to the total of the region or branch that was asked for. So it has no grand
total, and a branch's has no total for its region, even if it's the only branch. Any later pages are
left out. It's titled `SALES EXCERPT FOR` and ends `END OF EXCERPT`, so the extractor refuses it.

The report behind it is checked in full, like any other. Standard error begins
`excerpt: 3 of 9 sales`, and the messages after that, with their count of pages, are about that report.

Names have to match exactly. If no sale does, nothing is printed, and any look-alike is named:

    salesreport: no sales for region "north"
    salesreport: region "North" looks like "north"

The whole file is still validated, compared with the expected figures and searched for look-alikes.
Each option may be given once, and neither with `--summary`. Write a name that begins with a dash as
`--region=-North`.

### Exit codes
| Exit code | Meaning |
|-|-|
| 0 | The report was checked, and it or its summary or excerpt was printed, with every warning |
| 1 | The sales are invalid or differ from an expected figure, or none matches an excerpt |
| 2 | An option is wrong, or the input can't be read |
| 3 | The output is incomplete, or a look-alike warning couldn't be written in full |
| 4 | The old printer or the extractor disagreed, so nothing was printed |
| 101 | The command or the Python crashed, as when Python runs out of memory |

A million sales take about 25 seconds, and over a gigabyte of memory.

## How sure it is
**Proved,** of any report that's printed, for the sales that were read:
- Each sale is on it once, with its date, invoice and figures, below its own region, branch and
  product on the same page. There are no other sales.
- Each region, branch and product has one subtotal, which is the sum of all of its sales, in
  quantity and amount. The grand total is the sum of every sale.
- Each page after the first begins by repeating the headings of just the groups that are still open.
- No page ends with a heading, whether new or repeated.
- Each page brings forward exactly what the page before it carried forward, which is the quantity
  and the amount of the sales printed so far.
- No page has more lines than the page length, counting its header and footer.
- Figures are written in full, to the cent. The columns are widened only if a sale, a total or a
  figure carried forward is outside `-999,999` to `9,999,999`, or `-99,999,999.99` to
  `999,999,999.99`. Each column then grows only as much as its own figures need.
- Every sale is from the month that was asked for.
- The input ends with a line break, so it wasn't cut in the middle of a line.
- The number of sales and their total amount equal each `--expect-sales` and `--expect-amount`
  figure. Giving those figures doesn't change the report.
- Names that differ are never merged into one group.
- Each set of names that's found to look alike gets a warning, and the exit code is only 0 if every
  warning was written in full. Finding them is only tested.

These proofs are about the printed text, but leave out a page's header and lines of dashes, the name
after `Total for`, the words Region, Branch and Product, the order of the groups and sales, blank
lines, and that a page is filled before it breaks. The comparison with the old printer, below, checks
those. [src/meaning.stet](src/meaning.stet) defines what the rows mean.

**Proved,** of any excerpt or summary that's printed:
- The expected figures and the warnings apply to the whole file.
- An excerpt has every sale of the region or branch that was asked for, once, and no other. A sale
  under another spelling of the name isn't on it.
- An excerpt's last row is the total of the region or branch that was asked for. That and every other
  total on it is the sum of all of its group's sales in the whole file, as in the month's report.
- Down to that total, an excerpt has the rows, page breaks and columns of the report that its sales
  alone would give. So the rules above on pages and totals hold of it too, except that it has no grand
  total, and a branch's has no total for its region.
- A summary has each of the report's totals, apart from the products', once and in order, with the
  same quantity and amount. A group's first page is the first with its heading, and its last page has
  its subtotal. The grand total's are all of the report's pages.
- In a summary, each region's and branch's total is below its region's heading on the same page. A
  branch's name is in full, beside its figures or on the line above.
- No page of a summary is longer than the page length, and none ends with a heading.
  Each brings forward what the one before carried forward, which is the sum of the branches so far.
- Every page's title begins `SALES EXCERPT FOR` or `SALES SUMMARY FOR`. That the extractor refuses
  those titles is only tested.

**Checked on every run,** with a proof that no report is printed without these checks, and no
excerpt or summary unless the report behind it has passed them:
- If its figures fit, the report is the old printer's, byte for byte.
- If they don't, it has as many lines, and each of the old headings is unchanged and on the same
  line. Any other line differs only in spacing, unless the old one is dashes or has asterisks.
- The extractor accepts the report, and finds each sale that was read, once, and nothing else.

**Only tested:**
- Reading the CSV, including that each line after the header is blank or is exactly one sale, and the
  rules on line breaks in cells, decimal places and repeated column names. The proofs and checks of
  the pages start from the sales that it gives, so only the expected figures can catch a row that's
  lost or misread.
- That a widened report's dashes, spacing and starred lines differ by no more than the added width
  and the restored figures. [test/widened.py](test/widened.py) compares it with what the old printer
  gives when its columns are as wide.
- Reading the expected figures and the names from the command line, and which options go together.
- In an excerpt or a summary: the month and the page number in each title, the rest of the header,
  the lines of dashes, and the name after `Total for`.
- A summary's widths, blank lines and page breaks. [test/summary.py](test/summary.py) compares these
  with a plain model.
- The warnings' order, and what each says, including its names and line numbers.
  [test/alike.py](test/alike.py) compares the warnings with a plain model.
- That valid sales always pass the checks, and never cause a panic. The proofs would still hold if
  the command refused them.
- The other exit codes, and the messages.
- All of the Python, and the conversion of sales to and from it.
