// Turns a summary's pages into text, in the report's frame. Widths count code points.
import time
import ./columns { Columns, cells, gutter, usual_columns }
import ./contents { Total }
import ./figures { Figures, amount_text, quantity_text }
import ./frame { Kind, form_feed, is_title, page_text, printed_pages }
import ./sales { is_one_line, name_is_one_line }
import ./summary_paging { Page, Row, branch_indent, fits_label, is_long, label_width }

// The widths of the three columns after the label.
pub data SummaryLayout { pages_width: Int, columns: Columns }

const usual_layout = SummaryLayout { pages_width: 11, columns: usual_columns }

spec fn written_pages(total: Total) -> [u8] {
  (first, last) = (signed_decimal(total.first_page), signed_decimal(total.last_page))
  if total.first_page == total.last_page { first } else { first + "-" + last }
}

// The three columns after a label.
pub spec fn total_cells(pages: [u8], figures: Figures, layout: SummaryLayout) -> [u8] {
  "  " + pages.pad_start(layout.pages_width, ' ') + cells(figures, layout.columns)
}

// How a total's line begins. A branch's name is there in full, unless it has a line of its own.
spec fn label_start(total: Total) -> [u8] {
  if total.groups.size == 0 { return "GRAND TOTAL" }
  if total.groups.size == 1 { return "Total for " }
  branch = total.groups[1].name
  if is_long(branch) { repeated_byte(' ', 32) } else { ("  " + branch.bytes).pad_end(32, ' ') }
}

pub spec fn shows_row(line: [u8], row: Row, layout: SummaryLayout) -> Bool {
  match row {
    :heading(region) => line == "Region: " + region.bytes
    :repeated_heading(region) => line == "Region (continued): " + region.bytes
    :long_name(branch) => line == "  " + branch.bytes
    :total(total) => line.starts_with(label_start(total))
      and line.ends_with(total_cells(written_pages(total), total.figures, layout))
    :gap => line.is_empty()
  }
}

pub spec fn forward_line(label: [u8], figures: Figures, layout: SummaryLayout) -> [u8] {
  label + repeated_byte(' ', 17) + total_cells("", figures, layout)
}

// Whether the lines are a header of four, any brought-forward line, the rows and a footer of two.
pub spec fn shows_page(
  lines: [[u8]],
  page: Page,
  is_first: Bool,
  is_last: Bool,
  layout: SummaryLayout,
) -> Bool {
  top = 4 + Int(not is_first)
  lines.size == top + page.rows.size + 2
    and is_title(lines[0], :summary)
    and (is_first or lines[4] == forward_line("Brought forward", page.brought_forward, layout))
    and (every at, row in page.rows { shows_row(lines[top + at], row, layout) })
    and if is_last {
      lines[lines.size - 1] == "END OF SUMMARY"
    } else {
      lines[lines.size - 1] == forward_line("Carried forward", page.carried_forward, layout)
    }
}

// Whether the text, split at its form feeds and line feeds, is these pages and nothing more.
pub spec fn shows_pages(text: [u8], pages: [Page], layout: SummaryLayout) -> Bool {
  printed_pages(text).size == pages.size and every at, page in pages {
    shows_page(printed_pages(text)[at], page, at == 0, at + 1 == pages.size, layout)
  }
}

fn pages_text(total: Total) -> Text {
  claim result == written_pages(total) and is_one_line(result)

  if total.first_page == total.last_page { return "{total.first_page}" }
  "{total.first_page}-{total.last_page}"
}

// Returns the usual columns, widened for any entry that wouldn't fit.
pub fn SummaryLayout.fitting(pages: [Page]) -> SummaryLayout {
  var layout = usual_layout
  for page in pages {
    layout.columns.widen_for(page.carried_forward)
    for row in page.rows {
      if row is :total(total) {
        layout.pages_width = max(layout.pages_width, pages_text(total).size)
        layout.columns.widen_for(total.figures)
      }
    }
  }

  layout
}

fn SummaryLayout.page_width(self) -> Int {
  label_width + @pages_width + @columns.quantity + @columns.amount + 3 * gutter.size
}

fn SummaryLayout.line(self, label: Str, pages: Str, quantity: Str, amount: Str) -> Text {
  claim result
    == label.bytes.pad_end(32, ' ')
      + "  "
      + pages.bytes.pad_start(@pages_width, ' ')
      + "  "
      + quantity.bytes.pad_start(@columns.quantity, ' ')
      + "  "
      + amount.bytes.pad_start(@columns.amount, ' ')
  claim if is_one_line(label)
      and is_one_line(pages)
      and is_one_line(quantity)
      and is_one_line(amount) {
    is_one_line(result)
  }

  [
    label.pad_end(label_width),
    pages.pad_start(@pages_width),
    quantity.pad_start(@columns.quantity),
    amount.pad_start(@columns.amount),
  ].join(gutter)
}

fn SummaryLayout.figures_line(self, label: Str, pages: Str, figures: Figures) -> Text {
  claim result == label.bytes.pad_end(32, ' ') + total_cells(pages, figures, self)
  claim if is_one_line(label) and is_one_line(pages) { is_one_line(result) }

  @line(label, pages, quantity_text(figures), amount_text(figures))
}

fn total_label(total: Total) -> Text {
  claim result.bytes.pad_end(32, ' ').starts_with(label_start(total))
  claim is_one_line(result)

  region = total.region() else return "GRAND TOTAL"
  if total.branch() is some(branch) {
    proof name_is_one_line(branch)
    return if fits_label(branch) { branch_indent + branch } else { "" }
  }

  start = "Total for "
  start + region.first_chars(label_width - start.size)
}

fn SummaryLayout.row_line(self, row: Row) -> Text {
  claim shows_row(result, row, self)
  claim is_one_line(result)

  if row is :heading(name) | :repeated_heading(name) | :long_name(name) {
    proof name_is_one_line(name)
  }

  match row {
    :heading(region) => "Region: {region}"
    :repeated_heading(region) => "Region (continued): {region}"
    :long_name(branch) => branch_indent + branch
    :total(total) => @figures_line(total_label(total), pages_text(total), total.figures)
    :gap => ""
  }
}

fn SummaryLayout.page_lines(
  self,
  month: time.YearMonth,
  page: Page,
  number: Int,
  is_last: Bool,
) -> List<Text> {
  claim shows_page(result, page, number == 1, is_last, self)
  claim every line in result { is_one_line(line) }

  rule = "-".repeat(@page_width())
  var lines: List<Text> = [
    Kind.summary.title_line(month, number, @page_width()),
    "",
    @line("Region / Branch", "Pages", "Quantity", "Amount"),
    rule,
  ]

  if number != 1 {
    lines.push(@figures_line("Brought forward", "", page.brought_forward))
  }

  for row in page.rows { lines.push(@row_line(row)) }
  lines.push(rule)
  lines.push(
    if is_last {
      Kind.summary.last_line()
    } else {
      @figures_line("Carried forward", "", page.carried_forward)
    }
  )

  lines
}

pub fn render(month: time.YearMonth, pages: [Page], layout: SummaryLayout) -> Text {
  require pages.size > 0

  claim shows_pages(result, pages, layout)

  var text = ""
  for at, page in pages {
    invariant if at == 0 {
      text.is_empty()
    } else {
      printed_pages(text).size == at and every done in 0..at {
        shows_page(
          printed_pages(text)[done],
          pages[done],
          done == 0,
          done + 1 == pages.size,
          layout,
        )
      }
    }

    lines = layout.page_lines(month, page, at + 1, is_last: at + 1 == pages.size)
    if at > 0 { text.add(form_feed) }
    text.add(page_text(lines))
  }

  text
}
