// Turns a summary's pages into text, in the report's frame. Widths count code points.
import time
import ./contents { Total }
import ./layout { Kind, amount_text, form_feed, gutter, quantity_text }
import ./outline { Figures }
import ./sales { is_one_line, name_is_one_line }
import ./summary_paging { Page, Row, branch_indent, fits_label, label_width }

// The widths of the three columns after the label.
pub data Columns { pages: Int, figures: layout.Columns }

const usual_columns = Columns { pages: 11, figures: layout.usual_columns }

fn pages_text(total: Total) -> Text {
  claim is_one_line(result)

  if total.first_page == total.last_page { return "{total.first_page}" }
  "{total.first_page}-{total.last_page}"
}

// Returns the usual columns, widened for any entry that wouldn't fit.
pub fn Columns.fitting(pages: [Page]) -> Columns {
  var columns = usual_columns
  for page in pages {
    columns.figures.widen_for(page.carried_forward)
    for row in page.rows {
      if row is :total(total) {
        columns.pages = max(columns.pages, pages_text(total).size)
        columns.figures.widen_for(total.figures)
      }
    }
  }

  columns
}

fn Columns.page_width(self) -> Int {
  label_width + @pages + @figures.quantity + @figures.amount + 3 * gutter.size
}

fn Columns.line(self, label: Str, pages: Str, quantity: Str, amount: Str) -> Text {
  claim if is_one_line(label)
      and is_one_line(pages)
      and is_one_line(quantity)
      and is_one_line(amount) {
    is_one_line(result)
  }

  [
    label.pad_end(label_width),
    pages.pad_start(@pages),
    quantity.pad_start(@figures.quantity),
    amount.pad_start(@figures.amount),
  ].join(gutter)
}

fn Columns.figures_line(self, label: Str, pages: Str, figures: Figures) -> Text {
  claim if is_one_line(label) and is_one_line(pages) { is_one_line(result) }

  @line(label, pages, quantity_text(figures), amount_text(figures))
}

fn total_label(total: Total) -> Text {
  claim is_one_line(result)

  region = total.region() else return "GRAND TOTAL"
  if total.branch() is some(branch) {
    proof name_is_one_line(branch)
    return if fits_label(branch) { branch_indent + branch } else { "" }
  }

  proof name_is_one_line(region)
  start = "Total for "
  start + region.first_chars(label_width - start.size)
}

fn Columns.row_line(self, row: Row) -> Text {
  claim is_one_line(result)

  if row is :heading(name) | :repeated_heading(name) | :long_name(name) {
    proof name_is_one_line(name)
  }

  match row {
    :heading(region) => "Region: {region}"
    :repeated_heading(region) => "Region (continued): {region}"
    :long_name(branch) => branch_indent + branch
    :total(total) => @figures_line(total_label(total), pages_text(total), total.figures)
    :gap => ""
  }
}

fn Columns.page_lines(
  self,
  month: time.YearMonth,
  page: Page,
  number: Int,
  is_last: Bool,
) -> List<Text> {
  claim every line in result { is_one_line(line) }

  rule = "-".repeat(@page_width())
  var lines: List<Text> = [
    Kind.summary.title_line(month, number, @page_width()),
    "",
    @line("Region / Branch", "Pages", "Quantity", "Amount"),
    rule,
  ]

  if number != 1 {
    lines.push(@figures_line("Brought forward", "", page.brought_forward))
  }

  for row in page.rows { lines.push(@row_line(row)) }
  lines.push(rule)
  lines.push(
    if is_last {
      Kind.summary.last_line()
    } else {
      @figures_line("Carried forward", "", page.carried_forward)
    }
  )

  lines
}

pub fn render(month: time.YearMonth, pages: [Page], columns: Columns) -> Text {
  var text = ""
  for at, page in pages {
    lines = columns.page_lines(month, page, at + 1, is_last: at + 1 == pages.size)
    if at > 0 { text.add(form_feed) }
    text.add(layout.page_text(lines))
  }

  text
}
