# Notes

## Open questions
- **Is this the real layout?** SPEC.md gives no sample, so the old module that was written for it,
  legacy/sales_report.py, defines the layout. The CSV input was chosen here too.
- **What should happen to a figure that doesn't fit its column?** The old printer fills the column
  with asterisks, and the extractor then refuses the report. The command widens that column on
  every page, and says so. The extractor reads that, but the lines may be too long for the paper.
- **Should a sale from another month be left out?** For now it's refused, so that a mistyped date
  can't quietly drop a sale.
- **Are names that look alike the same group?** For now they aren't, if they differ in case, in how
  an accent is encoded, or in a space inside them. Each gets its own heading and subtotal. They could
  be merged, or refused.
- **Does the export come with a count or a control total?** Without one, a file that's cut short at
  the end of a row, or inside its last amount, gives a report that passes every check.

## Rules that must always hold
1. A heading is never stranded at the foot of a page.
2. The amount carried forward equals the next page's amount brought forward, to the cent, and is
   the sum of the sales printed so far.
3. A report whose figures fit their columns matches the old output byte for byte.
4. The extractor recovers every sale, once, under its own region, branch and product.
5. Every subtotal is the sum of its group's sales.
6. No page is longer than the paper.
7. A report that hasn't passed the comparison and the extraction is never printed.

## Other rules
- Groups are ordered by code point, so "Z" comes before "a", and "north" isn't "North". A product's
  sales are ordered by date, and ties keep the file's order.
- Identical rows are separate sales, and an invoice may appear on several.
- Cells are trimmed of spaces and tabs, and unknown columns are ignored. A name or an invoice is also
  trimmed of Unicode's other spaces, including those of no width. It has to hold something visible,
  and no control characters. An amount with a fraction of a cent is refused, and never rounded.
- A header that repeats a name is refused, even an unknown one. Several columns may have no name.
- A row with more or fewer cells than the header is refused, as when `1,234.50` isn't in quotes.
- A sale's quantity and its cents must each fit in a signed 64-bit integer. Totals may be larger.
- A file with only a header gives one page with a grand total of zero. An empty file is refused.
- A product's subtotal stays on the page of its last sale. Other totals may start a page, below the
  repeated headings.
- A blank line separates branches and precedes the grand total, except at the top of a page.
- A page isn't padded to its length. A form feed goes between pages, and not after the last.
- A subtotal's label is cut at 45 characters. Headings and invoices are never cut, so a long one
  makes its line longer. Widths count code points.
