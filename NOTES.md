# Notes

## Open questions
None.

## Rules that must always hold
1. A heading is never stranded at the foot of a page.
2. The amount carried forward equals the next page's amount brought forward, to the cent, and is
   the sum of the sales printed so far.
3. A report whose figures fit their columns matches the old output byte for byte.
4. The extractor recovers every sale, once, under its own region, branch and product.
5. Every subtotal is the sum of its group's sales.
6. No page is longer than the paper.
7. A report that hasn't passed the comparison and the extraction is never printed.
8. No report is printed whose number of sales or grand total differs from a figure that the user
   gave for it.
9. When the user's figures agree, the report is byte for byte what it would be without them.
10. Names that look alike are always warned of, and are never merged.

## Other rules
- Groups are ordered by code point, so "Z" comes before "a", and "north" isn't "North". A product's
  sales are ordered by date, and ties keep the file's order.
- A sale from another month is refused, and not left out.
- Identical rows are separate sales, and an invoice may appear on several.
- Cells are trimmed of spaces and tabs, and unknown columns are ignored. A name or an invoice is also
  trimmed of Unicode's other spaces, including those of no width. It has to hold something visible,
  and no control characters. An amount with a fraction of a cent is refused, and never rounded.
- A header that repeats a name is refused, even an unknown one. Several columns may have no name.
- A row with more or fewer cells than the header is refused, as when `1,234.50` isn't in quotes.
- A sale's quantity and its cents must each fit in a signed 64-bit integer. Totals may be larger.
- A file with only a header gives one page with a grand total of zero. An empty file is refused.
- A product's subtotal stays on the page of its last sale. Other totals may start a page, below the
  repeated headings.
- A blank line separates branches and precedes the grand total, except at the top of a page.
- A page isn't padded to its length. A form feed goes between pages, and not after the last.
- A subtotal's label is cut at 45 characters. Headings and invoices are never cut, so a long one
  makes its line longer. Widths count code points.
- If `--expect-sales` or `--expect-amount` is given more than once, each of its figures has to agree.
  Each figure that differs gets its own line, with the number of sales first. An invalid row is
  reported in place of these.
- Names are compared by Unicode's default, full case folding. So "Straße" looks like "STRASSE", but
  Turkish "ı" doesn't look like "I". The invisible characters are Unicode's default ignorable ones.
- Branches are only compared if their region is spelled exactly the same, and so for products.
- In the warnings, sets of regions come first, then branches, then products. Within a level and
  within a set they're in the report's order, and a set goes by its first name.
- A warning's line number is where the group's earliest row in the file starts, whatever its date.
  The header and blank lines count as lines.
- A warning is never cut short. It writes an invisible character or an unusual space as `\u{a0}`,
  and so too all but the ASCII of a name that isn't in composed form (NFC). A quote or a backslash
  in a name gets a backslash before it.
