# Reviews

## 2027-01-06, at 48dc93b
One small bug, in reading the header. No page break, total or carried-forward line was wrong for the
sales that were read.

### What was tried
- 1,000 random months, at page lengths from 12 to 60, with refunds, ties, figures too wide for their
  columns and names such as `GRAND TOTAL`. Each month's report and two excerpts matched a model made
  from the old printer, byte for byte. Each summary's totals and pages matched its report's.
- Odd amounts, quantities, dates, months, names, line endings and options, and the 64-bit limits.
- A file cut short, given twice, or reached through a link or a slow pipe. The report as its own
  input, and a full disk.
- Names of a million characters, 32,768 names that look alike, 200,000 regions and 3 million sales.
  Time grew in step with size. A million sales took 54 seconds here, where README.md says about 25.

### Bugs
1. **Minor: spaces in the header change which names count as repeated.** With `--month 2026-12`:

       region,branch,product,date,invoice,quantity,amount, , 
       N,L,B,2026-12-01,I1,1,1.00, , 

   Each line ends in a space. This should print a report of one sale, as it does without the spaces,
   since NOTES.md says that cells are trimmed and that several columns may have no name. It printed
   nothing, said `two columns have the same name, on line 1` and exited with 1.

   The reverse happens too. A header that ends `amount,note, note` should be refused, as NOTES.md
   says of any repeated name, and as `amount,note,note` is. It gave a report and exited with 0.
   Neither case gives a wrong figure.

### For the owner to decide
Each of these was seen, and breaks no stated rule. All exit with 0 and give no warning.

1. **Should a cell be allowed to hold a line break?** Two stray quotes in an unknown column, such as
   ditto marks, make the rows between them into one cell. This is valid CSV, and gives two sales and
   5.00, where a person sees three and 7.00. `--expect-sales 3` catches it.

       region,branch,product,date,invoice,quantity,amount,note
       N,L,B,2026-12-01,I1,1,1.00,"
       N,L,B,2026-12-01,I2,1,2.00,"
       N,L,B,2026-12-01,I3,1,4.00,x

2. **Should the ledger's figures be required?** Without them, a file whose last amount is cut from
   `1234.50` to `12` reports 12.00, and rows that were exported twice count twice. Under the header
   above, `N,L,B,2026-12-01,I1,1,1,234.50` has a stray comma and no note, and is read as 1.00.
3. **Should a file have to end with a line break?** If the amount isn't the last column, a cut inside
   the last cell passes both of the ledger's figures. With the quantity last, `1200` cut to `12` was
   reported as 12, though `--expect-sales` and `--expect-amount` were both given.
4. **Should more names count as looking alike?** As README.md says, "Cafe" and "Café" get separate
   totals, and so do "North" and the same word with a Cyrillic "о". So an excerpt for one of them
   leaves out the other's sales.
5. **Is it all right that a long invoice moves its figures?** One of over 27 characters pushes them
   out of their columns, as the old printer does. The extractor reads that, but 72-column paper would
   cut or wrap the amount.

NOTES.md's open question still stands. One sale with `--page-length 12 --region N --branch L` shows
it: the report's second page is left out, though it has more than the grand total.

## 2027-01-06, at 0f9bc99
A second review, which looked where the first didn't. It found no new bug.

### What was tried
- 600 random summaries, with names and figures at the edges of their columns. Each matched a new
  model of its ticket, byte for byte, and the extractor refused each one.
- Names and invoices that span Unicode, apart from control characters. The report was the old
  printer's. Only a few private-use characters, near U+10FE80, were refused.
- 28,702 names that vary in case and in how accents are encoded. The 13,802 warnings had the right
  sets, order, names and line numbers. Line numbers also held after a byte-order mark, blank lines
  and cells of several lines.
- A copy of the project with eight faults put into the older module, such as a wrong cent, a lost
  form feed and a sale under another branch. Each gave exit code 4 and no output, for a report, a
  summary and an excerpt, widened or not.
- Python killed or short of memory, and decoy Python modules in the working folder. Signals while
  reading, checking and printing. The file replaced or emptied during a run. Closed, slow and
  nonblocking streams. None gave a wrong or short report with exit code 0.
- The months 0001-01 and 9999-12, leap days, the largest page length, 100,000 sales on one page, odd
  file names, regions named like options, and long invoices meant to slow the extractor's patterns.

### Bugs
None new. The first review's header bug is still there, and has one more case. A file that has only
the header `region,branch,product,date,invoice,quantity,amount, amount` should be refused for its
repeated name, but gives an empty report and exits with 0. With a sale below it, it's refused, so the
wrong amount column is never read.

### For the owner to decide
1. **Should the command fail if it can't write a warning?** With a sale of 1.00 in `North`, one of
   2.00 in `north`, and standard error on a full disk, `--region North` prints a total of 1.00 and
   exits with 0. The warning is lost, though NOTES.md says that look-alikes are always warned of.
2. **Should punctuation that looks the same count as alike?** This adds to the first review's fourth
   question, with cases that README.md doesn't name. With 1.00 in the branch `O'Hare` and 2.00 in
   `O’Hare`, whose apostrophe is curly, the first one's excerpt totals 1.00. There's no warning, and
   both of the ledger's figures agree. The same goes for `Stoke-on-Trent` with no-break hyphens, and
   for `İzmir` beside `İZMİR`.
3. **Should a direction mark in a name stop the whole month?** A region that ends in the invisible
   U+200E, as pasted text may, gives `region: can't be blank or hold control characters, on line 3`
   and exit code 1. The cell looks fine, and the message doesn't show the character. Other invisible
   characters, such as a soft hyphen, are accepted.
4. **Should an amount be allowed three decimal places?** `12.000` is read as 12.00, with no warning.
   That's wrong if the export meant twelve thousand. `--expect-amount 1.000` is read in the same way,
   though that option's own error message says "at most 2 decimal places".
