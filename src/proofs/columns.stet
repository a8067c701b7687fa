part of columns

proof fn digit_limits(n: Int) {
  require n >= 0
  claim (decimal(n).size <= 6) == (n < 1_000_000)
  claim (decimal(n).size <= 7) == (n < 10_000_000)
  claim (decimal(n).size <= 8) == (n < 100_000_000)
  claim (decimal(n).size <= 9) == (n < 1_000_000_000)
}

proof fn width_with_commas(n: Int) {
  decreases n.abs()

  spec digits = decimal(n.abs()).size
  claim decimal_with_commas(n).size == Int(n < 0) + digits + (digits - 1) / 3

  if n.abs() >= 1000 { width_with_commas(n.abs() / 1000) }
}

// The limits in `fits` are exactly those of the usual widths.
proof fn fits_by_width(figures: Figures) {
  claim fits(figures)
    == (decimal_with_commas(figures.quantity).size <= 9
      and written_amount(figures.cents).size <= 14)

  spec quantity: Int = figures.quantity
  spec cents: Int = figures.cents
  width_with_commas(quantity)  // Its width follows from how many digits it has.
  digit_limits(quantity.abs())
  width_with_commas(cents.abs() / 100)  // The whole units are written as a quantity is.
  digit_limits(cents.abs() / 100)
}
