// The two columns of figures that end a line, in a report and in a summary.
part proofs/columns

import ./figures { Figures, amount_text, quantity_text, written_amount }

pub const gutter = "  "

// The widths of the two columns of figures.
pub data Columns { quantity: Int, amount: Int }

pub const usual_columns = Columns { quantity: 9, amount: 14 }

// The figures that fit the old printer's columns.
pub spec fn fits(figures: Figures) -> Bool {
  -999_999 <= figures.quantity <= 9_999_999 and -99_999_999_99 <= figures.cents <= 999_999_999_99
}

pub fn Columns.widen_for(edit self, figures: Figures) {
  claim if old self == usual_columns { (self == usual_columns) == fits(figures) }
  claim @quantity == max(old @quantity, decimal_with_commas(figures.quantity).size)
  claim @amount == max(old @amount, written_amount(figures.cents).size)

  proof fits_by_width(figures)
  @quantity = max(@quantity, quantity_text(figures).size)
  @amount = max(@amount, amount_text(figures).size)
}

// The two columns of a line that shows these figures.
pub spec fn cells(figures: Figures, columns: Columns) -> [u8] {
  "  "
    + decimal_with_commas(figures.quantity).pad_start(columns.quantity, ' ')
    + "  "
    + written_amount(figures.cents).pad_start(columns.amount, ' ')
}
