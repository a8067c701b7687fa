// A month's sales, and how they're read from CSV.
part proofs/sales

import csv
import time

pub type Money = Decimal(2)

// A line break or a form feed in a name would forge a line or a page, and a space at its end
// couldn't be told from a column's padding.
pub type Name = Text where is_name(it), "can't be blank or hold control characters"

fn is_name(text: Str) -> Bool {
  not text.is_empty() and text.trim() == text and not text.chars.any(c => c.is_unsafe_to_print())
}

pub spec fn is_one_line(text: [u8]) -> Bool {
  every byte in text { byte != '\n' and byte != '\u{c}' }
}

// A refund is a sale with negative figures.
pub data Sale {
  region: Name,
  branch: Name,
  product: Name,
  date: time.Date,
  invoice: Name,
  quantity: Int,
  amount: Money,
}

Sale is csv.Csv

pub data MissingColumn { name: Text }

pub MissingColumn is Shown {
  fn text(self) -> LogLine { "the first line has no column named {@name}" }
}

pub data WrongMonth { line: Int, date: time.Date, month: time.YearMonth }

pub WrongMonth is Shown {
  fn text(self) -> LogLine { "line {@line}: {@date} isn't in {@month}" }
}

pub fn parse(text: Str, month: time.YearMonth) -> List<Sale> {
  claim if succeeds {
    every sale in result {
      sale.date.year == month.year and sale.date.month == month.month
    }
  }

  var reader = csv.named_reader(text, ','), sales = List<Sale>()

  // Without this, an empty file would pass for a month with no sales.
  for name in csv.column_names<Sale>() {
    if not reader.names.any(column => column.trim() == name) { fail MissingColumn { name } }
  }

  while reader.next() {
    sale = reader.decode<Sale>(csv.RecordOptions { trim_cells: true })
    if sale.date.year != month.year or sale.date.month != month.month {
      fail WrongMonth { line: reader.line, date: sale.date, month }
    }

    sales.push(sale)
  }

  sales
}

// Whether the sales of each region, branch and product are next to each other.
pub spec fn is_grouped(sales: [Sale]) -> Bool {
  every later in 0..sales.size {
    every earlier in 0..later { not comes_before(sales[later], sales[earlier]) }
  }
}

pub spec fn comes_before(a: Sale, b: Sale) -> Bool {
  if a.region != b.region { return a.region < b.region }
  if a.branch != b.branch { return a.branch < b.branch }
  a.product < b.product
}

// Sorting by UTF-8 bytes gives the order that Python gets from code points.
pub fn in_report_order(sales: [Sale]) -> List<Sale> {
  claim is_permutation(result, sales) and is_grouped(result)

  sales.sorted_by(sale => (sale.region[..], sale.branch[..], sale.product[..], sale.date))
}
