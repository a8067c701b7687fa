import ./frame { form_feed, render }
import ./legacy { Legacy }
import ./paging { PageLength }
import ./sales { Sale, in_report_order }
import ./samples { Sample, ShortPage, december, from_csv }

fn pages_of(sales: [Sale], page_length: PageLength = 60) -> List<Page> {
  paging.paginate(outline.blocks(in_report_order(sales)), page_length)
}

fn text_of(sales: [Sale], page_length: PageLength = 60) -> Text {
  pages = pages_of(sales, page_length)
  render(:report, december, pages, ReportLayout.fitting(pages))
}

test "figures that fit give the old output, byte for byte" (
  drawn: List<Sample>,
  page_length: ShortPage,
) {
  sales = samples.small(drawn)
  expect text_of(sales, page_length) == Legacy.print_report(december, sales, page_length)
}

test "the extractor recovers every sale, however large" (
  drawn: List<Sample>,
  page_length: ShortPage,
) {
  sales = samples.of_any_size(drawn)
  expect Legacy.extract(text_of(sales, page_length)) == in_report_order(sales)
}

test "printed pages fit, strand no heading and carry forward" (
  drawn: List<Sample>,
  page_length: ShortPage,
) {
  text = text_of(samples.of_any_size(drawn), page_length)
  pages = text.split_text(form_feed).map(page => page.lines())
  for at, lines in pages {
    expect lines.size <= page_length
    foot = lines[lines.size - 3].trim()
    expect not foot.is_empty()
      and not ["Region", "Branch", "Product"].any(word => foot.starts_with(word))
    if pages.get(at + 1) is some(next) {
      expect lines[lines.size - 1].replace("Carried forward", "Brought forward") == next[4]
    }
  }
}

test "the widest figures that fit give the old output" {
  sales = from_csv("N,B,P,2026-12-01,A,{each("9999999,999999999.99", "-999999,-99999999.99")}")
  expect text_of(sales) == Legacy.print_report(december, sales, 60)
}

test "only the column that overflows is widened" {
  (figures, columns) = each(
    ("10000000,1", Columns { quantity: 10, amount: 14 }),
    ("-1000000,1", Columns { quantity: 10, amount: 14 }),
    ("1,1000000000", Columns { quantity: 9, amount: 16 }),
    ("1,-100000000", Columns { quantity: 9, amount: 15 }),
  )
  expect ReportLayout.fitting(pages_of(from_csv("N,B,P,2026-12-01,A,{figures}"))).columns == columns
}

test "a running total widens its column only if a page break prints it" {
  sales = from_csv("N,B,P,2026-12-01,A,1,-60000000\n".repeat(2) + "N,B,P,2026-12-02,A,1,60000000")
  expect ReportLayout.fitting(pages_of(sales, 60)).columns == usual_columns
  expect ReportLayout.fitting(pages_of(sales, 12)).columns.amount == 15
}
