// Sales for other modules' tests.
import time
import ./sales { Sale }
import ./sales_csv

pub const december = time.YearMonth { year: 2026, month: 12 }
pub const header = "region,branch,product,date,invoice,quantity,amount\n"

// The last row needs no line break.
pub fn from_csv(rows: Str) -> List<Sale> { sales_csv.parse("{header}{rows}\n", december).sales }

// There are few names, so that sales share groups. Some are too long, or look like other lines.
pub table SampleName | text: Str {
  plain              | "North"
  long               | "Île-de-France, 東京 and 🙂 all the  other places far away"
  like_a_heading     | "Region (continued): North"
  like_a_total       | "Total for ***  1  2.00"
}

pub type Day = Int where 1 <= it <= 3
pub type Copies = Int where 1 <= it <= 4
pub type ShortPage = Int where 12 <= it <= 30

pub data Sample {
  region: SampleName,
  branch: SampleName,
  product: SampleName,
  day: Day,
  invoice: SampleName,
  quantity: Int,
  cents: Int,
  copies: Copies,
}

pub fn of_any_size(samples: [Sample]) -> List<Sale> {
  samples.flat_map(sample => List.filled(sample.copies, Sale {
    region: sample.region.text,
    branch: sample.branch.text,
    product: sample.product.text,
    date: time.Date.of(2026, 12, sample.day) else panic("December has that day"),
    invoice: sample.invoice.text,
    quantity: sample.quantity,
    amount: sales.Money.units(sample.cents),
  }))
}

// The totals of a thousand of these fit the usual columns.
pub fn small(samples: [Sample]) -> List<Sale> {
  of_any_size(samples.map(sample => Sample {
    ..sample,
    quantity: sample.quantity % 1000,
    cents: sample.cents % 10_000_000,
  }))
}

// What a December report would be as an excerpt, worked out from its text alone.
pub fn as_excerpt(report: Str, is_of_branch: Bool) -> Text {
  // An excerpt's title is a letter longer.
  titled = report.replace("SALES REPORT FOR 2026-12 ", "SALES EXCERPT FOR 2026-12")
  var pages: List<List<Str>> = titled.split('\u{c}').map(page => page.lines())
  remove_last(edit pages, "GRAND TOTAL")
  if is_of_branch { remove_last(edit pages, "Total for ") }

  last = pages[pages.size - 1]
  is_bare = last[4..last.size - 2].all(line => {
    line.starts_with("Brought forward") or line.starts_with("Region (continued): ")
  })

  if is_bare { _ = pages.pop() }

  edit lines = pages[pages.size - 1]
  lines[lines.size - 1] = "END OF EXCERPT"
  pages.map(page => page.join("\n") + "\n").join("\u{c}")
}

// Removes the last line that starts this way, and any blank line above it.
fn remove_last(edit pages: List<List<Str>>, start: Str) {
  for page in reverse 0..pages.size {
    at = pages[page].find_last_where(line => line.starts_with(start)) else continue
    pages[page].remove_range(if pages[page][at - 1] == "" { at - 1 } else { at }, at + 1)
    return
  }
}
