// Sales for other modules' tests.
import time
import ./sales { Sale }

pub const december = time.YearMonth { year: 2026, month: 12 }
pub const header = "region,branch,product,date,invoice,quantity,amount\n"

pub fn from_csv(rows: Str) -> List<Sale> { sales.parse("{header}{rows}", december).sales }

// There are few names, so that sales share groups. Some are too long, or look like other lines.
pub table SampleName | text: Str {
  plain              | "North"
  long               | "Île-de-France, 東京 and 🙂 all the  other places far away"
  like_a_heading     | "Region (continued): North"
  like_a_total       | "Total for ***  1  2.00"
}

pub type Day = Int where 1 <= it <= 3
pub type Copies = Int where 1 <= it <= 4
pub type ShortPage = Int where 12 <= it <= 30

pub data Sample {
  region: SampleName,
  branch: SampleName,
  product: SampleName,
  day: Day,
  invoice: SampleName,
  quantity: Int,
  cents: Int,
  copies: Copies,
}

pub fn of_any_size(samples: [Sample]) -> List<Sale> {
  samples.flat_map(sample => List.filled(sample.copies, Sale {
    region: sample.region.text,
    branch: sample.branch.text,
    product: sample.product.text,
    date: time.Date.of(2026, 12, sample.day) else panic("December has that day"),
    invoice: sample.invoice.text,
    quantity: sample.quantity,
    amount: sales.Money.units(sample.cents),
  }))
}

// The totals of a thousand of these fit the usual columns.
pub fn small(samples: [Sample]) -> List<Sale> {
  of_any_size(samples.map(sample => Sample {
    ..sample,
    quantity: sample.quantity % 1000,
    cents: sample.cents % 10_000_000,
  }))
}

// What a December report of these sales would be as an excerpt. That title is a letter longer.
pub fn retitled(report: Str) -> Text {
  titled = report.replace("SALES REPORT FOR 2026-12 ", "SALES EXCERPT FOR 2026-12")
  "{titled.trim_suffix("END OF REPORT\n")}END OF EXCERPT\n"
}
