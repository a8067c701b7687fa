# Reviews

## 2027-01-06, at 48dc93b
One small bug, in reading the header. No page break, total or carried-forward line was wrong for the
sales that were read.

### What was tried
- 1,000 random months, at page lengths from 12 to 60, with refunds, ties, figures too wide for their
  columns and names such as `GRAND TOTAL`. Each month's report and two excerpts matched a model made
  from the old printer, byte for byte. Each summary's totals and pages matched its report's.
- Odd amounts, quantities, dates, months, names, line endings and options, and the 64-bit limits.
- A file cut short, given twice, or reached through a link or a slow pipe. The report as its own
  input, and a full disk.
- Names of a million characters, 32,768 names that look alike, 200,000 regions and 3 million sales.
  Time grew in step with size. A million sales took 54 seconds here, where README.md says about 25.

### Bugs
1. **Minor: spaces in the header change which names count as repeated.** With `--month 2026-12`:

       region,branch,product,date,invoice,quantity,amount, , 
       N,L,B,2026-12-01,I1,1,1.00, , 

   Each line ends in a space. This should print a report of one sale, as it does without the spaces,
   since NOTES.md says that cells are trimmed and that several columns may have no name. It printed
   nothing, said `two columns have the same name, on line 1` and exited with 1.

   The reverse happens too. A header that ends `amount,note, note` should be refused, as NOTES.md
   says of any repeated name, and as `amount,note,note` is. It gave a report and exited with 0.
   Neither case gives a wrong figure.

### For the owner to decide
Each of these was seen, and breaks no stated rule. All exit with 0 and give no warning.

1. **Should a cell be allowed to hold a line break?** Two stray quotes in an unknown column, such as
   ditto marks, make the rows between them into one cell. This is valid CSV, and gives two sales and
   5.00, where a person sees three and 7.00. `--expect-sales 3` catches it.

       region,branch,product,date,invoice,quantity,amount,note
       N,L,B,2026-12-01,I1,1,1.00,"
       N,L,B,2026-12-01,I2,1,2.00,"
       N,L,B,2026-12-01,I3,1,4.00,x

2. **Should the ledger's figures be required?** Without them, a file whose last amount is cut from
   `1234.50` to `12` reports 12.00, and rows that were exported twice count twice. Under the header
   above, `N,L,B,2026-12-01,I1,1,1,234.50` has a stray comma and no note, and is read as 1.00.
3. **Should a file have to end with a line break?** If the amount isn't the last column, a cut inside
   the last cell passes both of the ledger's figures. With the quantity last, `1200` cut to `12` was
   reported as 12, though `--expect-sales` and `--expect-amount` were both given.
4. **Should more names count as looking alike?** As README.md says, "Cafe" and "Café" get separate
   totals, and so do "North" and the same word with a Cyrillic "о". So an excerpt for one of them
   leaves out the other's sales.
5. **Is it all right that a long invoice moves its figures?** One of over 27 characters pushes them
   out of their columns, as the old printer does. The extractor reads that, but 72-column paper would
   cut or wrap the amount.

NOTES.md's open question still stands. One sale with `--page-length 12 --region N --branch L` shows
it: the report's second page is left out, though it has more than the grand total.
