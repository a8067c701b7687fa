// What a sale is, and the order in which a report lists sales.
part proofs/sales

import time
import unicode

pub type Money = Decimal(2)

// A line break or a form feed in a name would forge a line or a page, and padding at either end
// would make a second group that looks just like the first.
pub type Name = Text where is_name(it)

fn is_name(text: Str) -> Bool {
  text.chars.any(c => is_visible(c))
    and unpadded(text) == text
    and not text.chars.any(c => c.is_unsafe_to_print())
}

pub fn is_visible(c: Char) -> Bool { not c.is_space() and not unicode.is_default_ignorable(c) }

pub fn unpadded(text: Str) -> Str { unicode.trim_where(text, c => is_padding(c)) }

// A tab or a space of any width, even none. Other invisible characters may shape a name's last
// letter, and a line break is left in to be refused.
fn is_padding(c: Char) -> Bool {
  c is '\t' | '\u{200b}' | '\u{2060}' | '\u{feff}' or (c.is_space() and not c.is_unsafe_to_print())
}

pub spec fn is_one_line(text: [u8]) -> Bool {
  every byte in text { byte != '\n' and byte != '\u{c}' }
}

// A refund is a sale with negative figures.
pub data Sale {
  region: Name,
  branch: Name,
  product: Name,
  date: time.Date,
  invoice: Name,
  quantity: Int,
  amount: Money,
}

// Whether the sales of each region, branch and product are next to each other.
pub spec fn is_grouped(sales: [Sale]) -> Bool {
  every later in 0..sales.size {
    every earlier in 0..later { not comes_before(sales[later], sales[earlier]) }
  }
}

pub spec fn comes_before(a: Sale, b: Sale) -> Bool {
  if a.region != b.region { return a.region < b.region }
  if a.branch != b.branch { return a.branch < b.branch }
  a.product < b.product
}

// Sorting by UTF-8 bytes gives the order that Python gets from code points.
pub fn in_report_order(sales: [Sale]) -> List<Sale> {
  claim is_permutation(result, sales) and is_grouped(result)

  sales.sorted_by(sale => (sale.region[..], sale.branch[..], sale.product[..], sale.date))
}
