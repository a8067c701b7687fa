// The columns of a summary, and the line for each row. Widths count code points.
import ./columns { Columns, cells, gutter, usual_columns }
import ./contents { Total }
import ./figures { Figures, amount_text, quantity_text }
import ./frame { Layout }
import ./sales { is_one_line, name_is_one_line }
import ./summary_paging { Page, Row, branch_indent, fits_label, is_long, label_width }

// A summary has a column of page numbers between its labels and its figures.
pub data SummaryLayout { pages_width: Int, columns: Columns }

const usual_layout = SummaryLayout { pages_width: 11, columns: usual_columns }

spec fn written_pages(total: Total) -> [u8] {
  (first, last) = (signed_decimal(total.first_page), signed_decimal(total.last_page))
  if total.first_page == total.last_page { first } else { first + "-" + last }
}

// The three columns after a label.
spec fn total_cells(pages: [u8], figures: Figures, layout: SummaryLayout) -> [u8] {
  "  " + pages.pad_start(layout.pages_width, ' ') + cells(figures, layout.columns)
}

// How a total's line begins. A branch's name is there in full, unless it has a line of its own.
spec fn label_start(total: Total) -> [u8] {
  if total.groups.size == 0 { return "GRAND TOTAL" }
  if total.groups.size == 1 { return "Total for " }
  branch = total.groups[1].name
  if is_long(branch) { repeated_byte(' ', 32) } else { ("  " + branch.bytes).pad_end(32, ' ') }
}

fn pages_text(total: Total) -> Text {
  claim result == written_pages(total) and is_one_line(result)

  if total.first_page == total.last_page { return "{total.first_page}" }
  "{total.first_page}-{total.last_page}"
}

// Returns the usual columns, widened for any entry that wouldn't fit.
pub fn SummaryLayout.fitting(pages: [Page]) -> SummaryLayout {
  var layout = usual_layout
  for page in pages {
    layout.columns.widen_for(page.carried_forward)
    for row in page.rows {
      if row is :total(total) {
        layout.pages_width = max(layout.pages_width, pages_text(total).size)
        layout.columns.widen_for(total.figures)
      }
    }
  }

  layout
}

fn SummaryLayout.line(self, label: Str, pages: Str, quantity: Str, amount: Str) -> Text {
  claim result
    == label.bytes.pad_end(32, ' ')
      + "  "
      + pages.bytes.pad_start(@pages_width, ' ')
      + "  "
      + quantity.bytes.pad_start(@columns.quantity, ' ')
      + "  "
      + amount.bytes.pad_start(@columns.amount, ' ')
  claim if is_one_line(label)
      and is_one_line(pages)
      and is_one_line(quantity)
      and is_one_line(amount) {
    is_one_line(result)
  }

  [
    label.pad_end(label_width),
    pages.pad_start(@pages_width),
    quantity.pad_start(@columns.quantity),
    amount.pad_start(@columns.amount),
  ].join(gutter)
}

fn SummaryLayout.figures_line(self, label: Str, pages: Str, figures: Figures) -> Text {
  claim result == label.bytes.pad_end(32, ' ') + total_cells(pages, figures, self)
  claim if is_one_line(label) and is_one_line(pages) { is_one_line(result) }

  @line(label, pages, quantity_text(figures), amount_text(figures))
}

fn total_label(total: Total) -> Text {
  claim result.bytes.pad_end(32, ' ').starts_with(label_start(total))
  claim is_one_line(result)

  region = total.region() else return "GRAND TOTAL"
  if total.branch() is some(branch) {
    proof name_is_one_line(branch)
    return if fits_label(branch) { branch_indent + branch } else { "" }
  }

  start = "Total for "
  start + region.first_chars(label_width - start.size)
}

pub SummaryLayout is Layout {
  Row = summary_paging.Row

  spec fn has_figures(row: Row) -> Bool { row is :total(_) }

  spec fn begins_as_figures(line: [u8]) -> Bool {
    line.starts_with("  ") or line.starts_with("Total for ") or line.starts_with("GRAND TOTAL")
  }

  spec fn shows_row(self, line: [u8], row: Row) -> Bool {
    match row {
      :heading(region) => line == "Region: " + region.bytes
      :repeated_heading(region) => line == "Region (continued): " + region.bytes
      :long_name(branch) => line == "  " + branch.bytes
      :total(total) => line.starts_with(label_start(total))
        and line.ends_with(total_cells(written_pages(total), total.figures, self))
      :gap => line.is_empty()
    }
  }

  spec fn forward_cells(self, figures: Figures) -> [u8] {
    repeated_byte(' ', 17) + total_cells("", figures, self)
  }

  fn page_width(self) -> Int {
    label_width + @pages_width + @columns.quantity + @columns.amount + 3 * gutter.size
  }

  fn column_names(self) -> Text { @line("Region / Branch", "Pages", "Quantity", "Amount") }

  fn row_line(self, row: Row) -> Text {
    if row is :heading(name) | :repeated_heading(name) | :long_name(name) {
      proof name_is_one_line(name)
    }

    match row {
      :heading(region) => "Region: {region}"
      :repeated_heading(region) => "Region (continued): {region}"
      :long_name(branch) => branch_indent + branch
      :total(total) => @figures_line(total_label(total), pages_text(total), total.figures)
      :gap => ""
    }
  }

  fn forward_line(self, label: Str, figures: Figures) -> Text { @figures_line(label, "", figures) }
}
