// The columns of a report or an excerpt, and the line for each row. Widths count code points, as
// the old printer's do.
import time
import ./columns { Columns, cells, fits, gutter, usual_columns }
import ./figures { Figures, amount_text, quantity_text, written_amount }
import ./frame { Layout }
import ./outline { Group, Row }
import ./paging { Page }
import ./sales { is_one_line, name_is_one_line }

const label_width = 45

pub data ReportLayout { columns: Columns }

spec fn row_fits(row: Row) -> Bool {
  match row {
    :sale(sale) => fits(Figures { quantity: sale.quantity, cents: sale.amount.units })
    :subtotal(_, figures) | :grand_total(figures) => fits(figures)
    :heading(_) | :repeated_heading(_) | :gap => true
  }
}

// Whether every sale, every total and every page's running total fits.
pub spec fn figures_fit(pages: [Page]) -> Bool {
  every page in pages {
    fits(page.carried_forward) and every row in page.rows { row_fits(row) }
  }
}

spec fn has_room(columns: Columns, figures: Figures) -> Bool {
  decimal_with_commas(figures.quantity).size <= columns.quantity
    and written_amount(figures.cents).size <= columns.amount
}

spec fn has_room_for_row(columns: Columns, row: Row) -> Bool {
  match row {
    :sale(sale) => has_room(columns, Figures { quantity: sale.quantity, cents: sale.amount.units })
    :subtotal(_, figures) | :grand_total(figures) => has_room(columns, figures)
    :heading(_) | :repeated_heading(_) | :gap => true
  }
}

spec fn has_room_for_page(columns: Columns, page: Page) -> Bool {
  has_room(columns, page.carried_forward)
    and every row in page.rows { has_room_for_row(columns, row) }
}

spec fn is_within(inner: Columns, outer: Columns) -> Bool {
  inner.quantity <= outer.quantity and inner.amount <= outer.amount
}

// Whether these are the narrowest columns, from the usual ones up, with room for every figure.
spec fn are_narrowest(columns: Columns, pages: [Page]) -> Bool {
  every other: Columns {
    is_within(columns, other)
      == (is_within(usual_columns, other)
        and every page in pages { has_room_for_page(other, page) })
  }
}

// Returns the usual columns, widened for any figure that wouldn't fit.
pub fn ReportLayout.fitting(pages: [Page]) -> ReportLayout {
  claim (result.columns == usual_columns) == figures_fit(pages)
  claim is_within(usual_columns, result.columns)
  claim are_narrowest(result.columns, pages)

  var columns = usual_columns
  for at, page in pages {
    invariant are_narrowest(columns, pages[..at])

    spec before_page = columns
    columns.widen_for(page.carried_forward)
    spec was_usual = columns == usual_columns
    for done, row in page.rows {
      invariant (columns == usual_columns)
        == (was_usual and every seen in page.rows[..done] { row_fits(seen) })
      invariant every other: Columns {
        is_within(columns, other)
          == (is_within(before_page, other)
            and has_room(other, page.carried_forward)
            and every seen in page.rows[..done] { has_room_for_row(other, seen) })
      }

      match row {
        :sale(sale) => columns.widen_for(Figures.of_sale(sale))
        :subtotal(_, figures) | :grand_total(figures) => columns.widen_for(figures)
        :heading(_) | :repeated_heading(_) | :gap => {}
      }
    }
  }

  ReportLayout { columns }
}

spec fn margin(group: Group) -> [u8] { repeated_byte(' ', 2 * Int(group.level)) }

fn ReportLayout.line(self, label: Str, quantity: Str, amount: Str) -> Text {
  claim result
    == label.bytes.pad_end(45, ' ')
      + "  "
      + quantity.bytes.pad_start(@columns.quantity, ' ')
      + "  "
      + amount.bytes.pad_start(@columns.amount, ' ')
  claim if is_one_line(label) and is_one_line(quantity) and is_one_line(amount) {
    is_one_line(result)
  }

  [
    label.pad_end(label_width),
    quantity.pad_start(@columns.quantity),
    amount.pad_start(@columns.amount),
  ].join(gutter)
}

fn ReportLayout.figures_line(self, label: Str, figures: Figures) -> Text {
  claim result == label.bytes.pad_end(45, ' ') + cells(figures, @columns)
  claim result.starts_with(label) and result.ends_with(cells(figures, @columns))
  claim if is_one_line(label) { is_one_line(result) }

  @line(label, quantity_text(figures), amount_text(figures))
}

fn indent(group: Group) -> Text {
  claim result == margin(group)

  " ".repeat(2 * Int(group.level))
}

// Only this label may be cut short. The extractor needs headings and invoices in full.
fn subtotal_label(group: Group) -> Text {
  claim result.starts_with(margin(group) + "Total for ") and is_one_line(result)

  proof name_is_one_line(group.name)
  start = "{indent(group)}Total for "
  start + group.name.first_chars(label_width - start.size)
}

pub ReportLayout is Layout {
  Row = outline.Row

  spec fn has_figures(row: Row) -> Bool { outline.has_figures(row) }

  spec fn begins_as_figures(line: [u8]) -> Bool {
    line.starts_with("      ")
      or line.starts_with("    Total for ")
      or line.starts_with("  Total for ")
      or line.starts_with("Total for ")
      or line.starts_with("GRAND TOTAL")
  }

  spec fn shows_row(self, line: [u8], row: Row) -> Bool {
    match row {
      :heading(group) => line == margin(group) + group.level.title + ": " + group.name
      :repeated_heading(group) =>
        line == margin(group) + group.level.title + " (continued): " + group.name
      :sale(sale) => line
        == ("      " + time.date_text(sale.date) + "  " + sale.invoice).pad_end(45, ' ')
          + cells(Figures { quantity: sale.quantity, cents: sale.amount.units }, @columns)
      :subtotal(group, figures) =>
        line.starts_with(margin(group) + "Total for ") and line.ends_with(cells(figures, @columns))
      :grand_total(figures) =>
        line.starts_with("GRAND TOTAL") and line.ends_with(cells(figures, @columns))
      :gap => line.is_empty()
    }
  }

  spec fn forward_cells(self, figures: Figures) -> [u8] {
    repeated_byte(' ', 30) + cells(figures, @columns)
  }

  fn page_width(self) -> Int {
    label_width + @columns.quantity + @columns.amount + 2 * gutter.size
  }

  fn column_names(self) -> Text {
    @line("Region / Branch / Product / Sale", "Quantity", "Amount")
  }

  fn row_line(self, row: Row) -> Text {
    if row is :heading(group) | :repeated_heading(group) {
      proof name_is_one_line(group.name)
    }

    if row is :sale(sale) {
      proof name_is_one_line(sale.invoice)
    }

    match row {
      :heading(group) => "{indent(group)}{group.level.title}: {group.name}"
      :repeated_heading(group) => "{indent(group)}{group.level.title} (continued): {group.name}"
      :sale(sale) => @figures_line("      {sale.date}  {sale.invoice}", Figures.of_sale(sale))
      :subtotal(group, figures) => @figures_line(subtotal_label(group), figures)
      :grand_total(figures) => @figures_line("GRAND TOTAL", figures)
      :gap => ""
    }
  }

  fn forward_line(self, label: Str, figures: Figures) -> Text { @figures_line(label, figures) }
}
