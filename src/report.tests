import ./samples { Sample, ShortPage, december, from_csv }
import ./sales_csv

// The claims on `write` would still hold if its checks refused everything.
test "valid sales always pass both checks" (drawn: List<Sample>, page_length: ShortPage) {
  expect write(december, samples.small(drawn), page_length).restored_figures == 0
  written = write(december, samples.of_any_size(drawn), page_length)
  expect (written.restored_figures > 0) == (written.layout.page_width() > 72)
}

test "any name survives the trip" (sale: Sale) {
  _ = write(december, [Sale { ..sale, date: december.last_day() }], 12)
}

test "the largest figures pass both checks" {
  figures =
    each("9223372036854775807,92233720368547758.07", "-9223372036854775808,-92233720368547758.08")
  sales = from_csv("N,B,P,2026-12-01,A,{figures}\n".repeat(3))

  // Three sales and four totals, with two figures each.
  expect write(december, sales, Int.max_value()).restored_figures == 14
}

test "a figure that's just too wide is restored, and one that just fits is left alone" {
  (widest, too_wide) = each(
    ("9999999,1", "10000000,1"),
    ("-999999,1", "-1000000,1"),
    ("1,999999999.99", "1,1000000000.00"),
    ("1,-99999999.99", "1,-100000000.00"),
  )
  expect write(december, from_csv("N,B,P,2026-12-01,A,{widest}"), 60).restored_figures == 0

  // The sale and its four totals.
  expect write(december, from_csv("N,B,P,2026-12-01,A,{too_wide}"), 60).restored_figures == 5
}

test "an amount that's only too wide where it's carried forward is restored" {
  sales = from_csv("N,B,P,2026-12-01,A,1,-60000000\n".repeat(2) + "N,B,P,2026-12-02,A,1,60000000")
  expect write(december, sales, 12).restored_figures == 2
}

test "a month with no sales is one page" { expect write(december, [], 12).pages.size == 1 }

test "damaged input is either refused as it's read, or reported in full" (position: u16, byte: u8) {
  var input = concat([samples.header, "N,\"B, b\",P,2026-12-01,A-1,10,-1.50\n"])
  input[Int(position) % input.size] = byte
  parsed = sales_csv.parse(input.utf8_lossy(), december) catch _ { return }
  _ = write(december, parsed.sales, 12)
}

test "asterisks in a heading's name aren't a lost figure" {
  amount = each("1.00", "1000000000.00")
  sales = from_csv("North East,B,P,2026-12-01,A,1,{amount}")
  old_report = Legacy.print_report(december, sales, 60)
  Legacy.print_report.answer_next(old_report.replace("Region: North East", "Region: North ****"))
  expect write(december, sales, 60) fails compare.Mismatch { line: 5, .. }
}

test "asterisks don't excuse a figure that would have fit" {
  amount = each("1.00", "1000000000.00")
  sales = from_csv("N,B,P,2026-12-01,A,77,{amount}")
  old_report = Legacy.print_report(december, sales, 60)
  Legacy.print_report.answer_next(old_report.replace_first("       77", "*********"))
  expect write(december, sales, 60) fails compare.Mismatch { line: 8, .. }
}

// An excerpt is never made without a sale.
type SomeSamples = List<Sample> where it.size > 0

test "an excerpt differs from its report only in its titles and below its own total" (
  drawn: SomeSamples,
  page_length: ShortPage,
) {
  written = write(december, samples.of_any_size(drawn), page_length)
  expect written.as_excerpt(:region) == samples.as_excerpt(written.text, is_of_branch: false)
  expect written.as_excerpt(:branch) == samples.as_excerpt(written.text, is_of_branch: true)
}

test "a name that reads like a title is left alone in an excerpt" {
  sales = from_csv("SALES REPORT FOR 2026-12,END OF REPORT,P,2026-12-01,A,1,1")
  expect write(december, sales, 60)
    .as_excerpt(each(Level.region, Level.branch))
    .contains("\nRegion: SALES REPORT FOR 2026-12\n  Branch: END OF REPORT\n")
}

test "the extractor refuses an excerpt" (drawn: SomeSamples, page_length: ShortPage) {
  expect Legacy.extract(
    write(december, samples.small(drawn), page_length).as_excerpt(each(Level.region, Level.branch))
  ) fails legacy.Unreadable { reason: "page 1: the page's title or number is wrong" }
}
