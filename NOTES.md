# Notes

## Open questions
None.

## Rules that must always hold
1. A heading is never stranded at the foot of a page, in a report, an excerpt or a summary.
2. In all three, the amount carried forward equals the next page's amount brought forward, to the
   cent. It's the sum of the sales printed so far, or in a summary, of the branches.
3. No page of any of them is longer than the paper.
4. A report whose figures fit their columns matches the old output byte for byte.
5. The extractor recovers every sale from a report, once, under its own region, branch and product.
   It never accepts an excerpt or a summary as the month's report.
6. A report that hasn't passed the comparison and the extraction is never printed, and nor is a
   summary or an excerpt that's made from it.
7. Every subtotal is the sum of its group's sales.
8. Every subtotal and page number in a summary is what the month's report shows for that group.
9. An excerpt has every sale of the region or branch that was asked for, and no other. Its last total
   is that group's, and is the figure that the month's report shows for it.
10. Nothing is printed if the whole file's number of sales or grand total differs from a figure that
    the user gave for it. If they agree, the report is byte for byte what it would be without them.
11. Names that look alike are never merged, and are always warned of: exit code 0 means that every
    warning was written.
12. When anything is printed, every line of the file after the header is blank or was read as exactly
    one sale. A file that's cut in the middle of a line is always refused.

## Other rules
- Groups are ordered by code point, so "Z" comes before "a", and "north" isn't "North". A product's
  sales are ordered by date, and ties keep the file's order.
- A sale from another month is refused, and not left out.
- Identical rows are separate sales, and an invoice may appear on several.
- Cells are trimmed of spaces and tabs, and unknown columns are ignored. A name or an invoice is also
  trimmed of Unicode's other spaces, including those of no width. It has to hold something visible,
  and no control characters. An amount with a fraction of a cent is refused, and never rounded.
- An amount's decimal places are counted as they're written, before any exponent. So `1.200E-1` is
  refused, and `12000E-3` is 12.00.
- A header that repeats a name is refused, even an unknown one, and even with no sale below it. Names
  are compared once they're trimmed of spaces and tabs, and any number of them may then be empty.
- A row with more or fewer cells than the header is refused, as when `1,234.50` isn't in quotes.
- A line break in one of a sale's own cells gets that column's message, as any invalid value does. A
  carriage return outside quotes, with no line feed after it, is refused as a wrong line ending.
- A sale's quantity and its cents must each fit in a signed 64-bit integer. Totals may be larger.
- A file with only a header gives one page with a grand total of zero. An empty file is refused.
- A product's subtotal stays on the page of its last sale. Other totals may start a page, below the
  repeated headings.
- A blank line separates branches and precedes the grand total, except at the top of a page.
- A page isn't padded to its length. A form feed goes between pages, and not after the last.
- A subtotal's label is cut at 45 characters. Headings and invoices are never cut, so a long one
  makes its line longer. Widths count code points.
- If `--expect-sales` or `--expect-amount` is given more than once, each of its figures has to agree.
  Each figure that differs gets its own line, with the number of sales first. An invalid row is
  reported in place of these.
- Names are compared by Unicode's default, full case folding. So "Straße" looks like "STRASSE", but
  Turkish "ı" doesn't look like "I". The invisible characters are Unicode's default ignorable ones.
- Branches are only compared if their region is spelled exactly the same, and so for products.
- In the warnings, sets of regions come first, then branches, then products. Within a level and
  within a set they're in the report's order, and a set goes by its first name.
- A warning's line number is that of the group's earliest row in the file, whatever its date.
  The header and blank lines count as lines.
- A warning is never cut short. It writes an invisible character or an unusual space as `\u{a0}`,
  and so too all but the ASCII of a name that isn't in composed form (NFC). A quote or a backslash
  in a name gets a backslash before it.
- The command stops at the first warning that it can't write. Losing any other message doesn't change
  the exit code, even a look-alike that's named after "no sales".
- A summary lists the regions and branches in the report's order. A blank line precedes each region
  and the grand total, except at the top of a page.
- A summary fills each page, but keeps together a region's heading and its first branch, a branch's
  two lines, and a region's last branch and its total. A page repeats the heading of a region that's
  still open.
- A summary's columns are 32, 11, 9 and 14 code points wide. Each of the last three widens for the
  summary's own entries, including what it carries forward, and not for the report's.
- A total's label in a summary is cut at 32 characters. Headings and branches are never cut. A branch
  whose name is over 30 characters has it on a line of its own, above its pages and figures.
- Page numbers, and the counts in `summary pages:` and `excerpt:`, have no commas.
- The name after `--region` or `--branch` isn't trimmed. One that no sale could have, such as an
  empty one, gives "no sales" and isn't a wrong option.
- "No sales" is followed by a line for each look-alike of the region that was asked for, even if
  that region exists, and then for each of the branch within that very region. They're in the
  report's order, and names are written as in a warning. The file's other look-alikes aren't listed.
