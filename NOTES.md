# Notes

## Open questions
- **Is this the real layout?** SPEC.md gives no sample, so the old module that was written for it,
  legacy/sales_report.py, defines the layout. The CSV input was chosen here too.
- **What should happen to a figure that doesn't fit its column?** The old printer fills the column
  with asterisks, and the extractor then refuses the report. The command widens that column on
  every page, and says so. The extractor reads that, but the lines may be too long for the paper.
- **Should a sale from another month be left out?** For now it's refused, so that a mistyped date
  can't quietly drop a sale.

## Rules that must always hold
1. A heading is never stranded at the foot of a page.
2. The amount carried forward equals the next page's amount brought forward, to the cent, and is
   the sum of the sales printed so far.
3. A report whose figures fit their columns matches the old output byte for byte.
4. The extractor recovers every sale, once, under its own region, branch and product.
5. Every subtotal is the sum of its group's sales.
6. No page is longer than the paper.
7. A report that hasn't passed the comparison and the extraction is never printed.

## Other rules
