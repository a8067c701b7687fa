// Compares the sales that were read with figures from the ledger, to catch an export that's short.
import ./figures { Figures, amount_text }
import ./sales { Money, Sale }
import ./sales_csv

pub type SaleCount = Int where it >= 0

// An amount on the command line, which is written as a sale's is.
pub data WrittenAmount { amount: Money }

pub WrittenAmount is Shown {
  fn text(self) -> Text { @amount.text() }
}

pub WrittenAmount is FromText {
  misfit = "must be a number with at most 2 decimal places and no commas"

  fn read(text: Str) -> WrittenAmount? {
    WrittenAmount { amount: try sales_csv.parse_amount(text) }
  }
}

// Whether the sales come to every figure that was given.
pub spec fn agrees(sales: [Sale], counts: [SaleCount], amounts: [WrittenAmount]) -> Bool {
  (every count in counts { count == sales.size })
    and every written in amounts { written.amount.units == sales.sum(sale => sale.amount.units) }
}

// Returns a message for each expected figure that the sales don't come to.
pub fn differences(sales: [Sale], counts: [SaleCount], amounts: [WrittenAmount]) -> List<Text> {
  claim result.is_empty() == agrees(sales, counts, amounts)

  var messages = List<Text>()
  for count in counts {
    if count != sales.size {
      messages.push("sales: expected {count.with_commas()}, but found {sales.size.with_commas()}")
    }
  }

  var total = Figures {}
  for sale in sales { total.add(sale) }
  for written in amounts {
    expected = Figures { cents: written.amount.units }
    if expected.cents != total.cents {
      messages.push("amount: expected {amount_text(expected)}, but found {amount_text(total)}")
    }
  }

  messages
}
