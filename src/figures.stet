// A quantity and an amount, and how each is written.
import ./sales { Sale }

// These are wide enough that no list of sales can overflow them.
pub data Figures { quantity: i128 = 0, cents: i128 = 0 }

pub fn Figures.of_sale(sale: Sale) -> Figures {
  Figures { quantity: sale.quantity, cents: sale.amount.units }
}

pub fn Figures.add(edit self, sale: Sale) {
  @quantity += sale.quantity
  @cents += sale.amount.units
}

pub spec fn written_amount(cents: Int) -> [u8] {
  if cents < 0 {
    "-" + decimal_with_commas(-cents / 100) + "." + zero_padded(-cents % 100, 2)
  } else {
    decimal_with_commas(cents / 100) + "." + zero_padded(cents % 100, 2)
  }
}

pub fn quantity_text(figures: Figures) -> Text {
  claim result == decimal_with_commas(figures.quantity)

  figures.quantity.text().with_commas()
}

pub fn amount_text(figures: Figures) -> Text {
  claim result == written_amount(figures.cents)

  sign = if figures.cents < 0 { "-" } else { "" }
  cents = figures.cents.abs()
  "{sign}{(cents / 100).text().with_commas()}.{Int(cents % 100).zero_pad(2)}"
}
