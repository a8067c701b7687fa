// Turns pages into text. Widths count code points, as the old printer's do.
import time
import ./outline { Figures, Group, Row }
import ./paging { Page }

const label_width = 45
const gutter = "  "
pub const form_feed = "\u{c}"

// The widths of the two columns of figures.
pub data Columns { quantity: Int, amount: Int }

pub const usual_columns = Columns { quantity: 9, amount: 14 }

fn quantity_text(figures: Figures) -> Text { figures.quantity.text().with_commas() }

fn amount_text(figures: Figures) -> Text {
  sign = if figures.cents < 0 { "-" } else { "" }
  cents = figures.cents.abs()
  "{sign}{cents / 100}.{Int(cents % 100).zero_pad(2)}".with_commas()
}

// Returns the usual columns, widened for any figure that wouldn't fit.
pub fn Columns.fitting(pages: [Page]) -> Columns {
  var columns = usual_columns
  for page in pages {
    columns.widen_for(page.carried_forward)
    for row in page.rows {
      match row {
        :sale(sale) => columns.widen_for(Figures.of_sale(sale))
        :subtotal(_, figures) | :grand_total(figures) => columns.widen_for(figures)
        :heading(_) | :repeated_heading(_) | :gap => {}
      }
    }
  }

  columns
}

fn Columns.widen_for(edit self, figures: Figures) {
  @quantity = max(@quantity, quantity_text(figures).size)
  @amount = max(@amount, amount_text(figures).size)
}

pub fn Columns.page_width(self) -> Int { label_width + @quantity + @amount + 2 * gutter.size }

fn Columns.line(self, label: Str, quantity: Str, amount: Str) -> Text {
  [label.pad_end(label_width), quantity.pad_start(@quantity), amount.pad_start(@amount)].join(
    gutter
  )
}

fn Columns.figures_line(self, label: Str, figures: Figures) -> Text {
  @line(label, quantity_text(figures), amount_text(figures))
}

fn indent(group: Group) -> Text { "  ".repeat(Int(group.level)) }

// Only this label may be cut short. The extractor needs headings and invoices in full.
fn subtotal_label(group: Group) -> Text {
  var label = ""
  for char in "{indent(group)}Total for {group.name}".char_list().first_items(label_width) {
    label.push_char(char)
  }

  label
}

fn Columns.row_line(self, row: Row) -> Text {
  match row {
    :heading(group) => "{indent(group)}{group.level.title}: {group.name}"
    :repeated_heading(group) => "{indent(group)}{group.level.title} (continued): {group.name}"
    :sale(sale) => @figures_line("      {sale.date}  {sale.invoice}", Figures.of_sale(sale))
    :subtotal(group, figures) => @figures_line(subtotal_label(group), figures)
    :grand_total(figures) => @figures_line("GRAND TOTAL", figures)
    :gap => ""
  }
}

// paging.stet leaves room for exactly the lines that this puts around a page's rows.
pub fn render(month: time.YearMonth, pages: [Page], columns: Columns) -> Text {
  title = "SALES REPORT FOR {month}"
  column_names = columns.line("Region / Branch / Product / Sale", "Quantity", "Amount")
  rule = "-".repeat(columns.page_width())

  var text = ""
  for at, page in pages {
    number = "Page {at + 1}".pad_start(columns.page_width() - title.size)
    text.add("{title}{number}\n\n{column_names}\n{rule}\n")
    if at > 0 {
      text.add("{columns.figures_line("Brought forward", page.brought_forward)}\n")
    }

    for row in page.rows { text.add("{columns.row_line(row)}\n") }
    text.add("{rule}\n")
    if at + 1 < pages.size {
      text.add("{columns.figures_line("Carried forward", page.carried_forward)}\n{form_feed}")
    } else {
      text.add("END OF REPORT\n")
    }
  }

  text
}
