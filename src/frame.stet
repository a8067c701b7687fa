// What the pages of a report, an excerpt and a summary have in common.
part proofs/frame

import time
import ./figures { Figures }
import ./sales { is_one_line }

pub const header_lines = 4  // The title, a blank line, the columns' names and a rule.
pub const footer_lines = 2  // A rule, and the carried-forward line or the end of the text.
pub const form_feed = "\u{c}"

pub data Page<Row> { brought_forward: Figures, rows: List<Row>, carried_forward: Figures }

// All that differs between a report's pages and a summary's.
pub trait Layout {
  type Row

  // Whether the row is a sale or a total, and so not a heading or a blank.
  spec has_figures(row: Self.Row) -> Bool

  // Whether the line begins as such a row's does.
  spec begins_as_figures(line: [u8]) -> Bool

  // What a row's line has to say. Each layout states this apart from its `row_line`.
  spec shows_row(self, line: [u8], row: Self.Row) -> Bool
    claim if result and Self.has_figures(row) { Self.begins_as_figures(line) }

  // What follows the words "Brought forward" or "Carried forward".
  spec forward_cells(self, figures: Figures) -> [u8]

  page_width(self) -> Int

  column_names(self) -> Text
    claim is_one_line(result)

  row_line(self, row: Self.Row) -> Text
    claim @shows_row(result, row) and is_one_line(result)

  forward_line(self, label: Str, figures: Figures) -> Text
    proved require label == "Brought forward" or label == "Carried forward"
    claim result == label.bytes + @forward_cells(figures) and is_one_line(result)
}

// What a text calls itself, in each page's title and in its last line. The extractor only reads one
// that calls itself a report.
pub table Kind | word: Str {
  report       | "REPORT"
  excerpt      | "EXCERPT"
  summary      | "SUMMARY"
}

spec fn is_title(line: [u8], kind: Kind) -> Bool {
  match kind {
    :report => line.starts_with("SALES REPORT FOR ")
    :excerpt => line.starts_with("SALES EXCERPT FOR ")
    :summary => line.starts_with("SALES SUMMARY FOR ")
  }
}

spec fn is_last_line(line: [u8], kind: Kind) -> Bool {
  match kind {
    :report => line == "END OF REPORT"
    :excerpt => line == "END OF EXCERPT"
    :summary => line == "END OF SUMMARY"
  }
}

fn Kind.title_line(self, month: time.YearMonth, page_number: Int, page_width: Int) -> Text {
  claim is_title(result, self) and is_one_line(result)

  title = "SALES {@word} FOR {month}"
  title + "Page {page_number}".pad_start(page_width - title.size)
}

fn Kind.last_line(self) -> Text {
  claim is_last_line(result, self) and is_one_line(result)

  "END OF {@word}"
}

// The lines of each page of a text. A form feed ends a page, and a line feed ends a line.
pub spec fn printed_pages(text: [u8]) -> [[[u8]]] {
  text.parts('\u{c}').map(sheet => lines_on(sheet))
}

spec fn lines_on(sheet: [u8]) -> [[u8]] {
  lines = sheet.parts('\n')
  if lines[lines.size - 1].is_empty() { lines[..lines.size - 1] } else { lines }
}

// Whether the lines are a header of four, any brought-forward line, the rows and a footer of two.
spec fn shows_page<L: Layout>(
  lines: [[u8]],
  kind: Kind,
  page: Page<L.Row>,
  is_first: Bool,
  is_last: Bool,
  layout: L,
) -> Bool {
  top = 4 + Int(not is_first)
  lines.size == top + page.rows.size + 2
    and is_title(lines[0], kind)
    and (is_first or lines[4] == "Brought forward" + layout.forward_cells(page.brought_forward))
    and (every at, row in page.rows { layout.shows_row(lines[top + at], row) })
    and if is_last {
      is_last_line(lines[lines.size - 1], kind)
    } else {
      lines[lines.size - 1] == "Carried forward" + layout.forward_cells(page.carried_forward)
    }
}

// Whether the text, split at its form feeds and line feeds, is these pages and nothing more.
pub spec fn shows_pages<L: Layout>(
  text: [u8],
  kind: Kind,
  pages: [Page<L.Row>],
  layout: L,
) -> Bool {
  printed_pages(text).size == pages.size and every at, page in pages {
    shows_page(printed_pages(text)[at], kind, page, at == 0, at + 1 == pages.size, layout)
  }
}

// Whether the pages fit the paper, end with figures and bring forward what was carried forward.
pub spec fn are_sound<L: Layout>(pages: [Page<L.Row>], page_length: Int) -> Bool {
  pages.size > 0
    and (every at, page in pages {
      page.rows.size > 0
        and L.has_figures(page.rows[page.rows.size - 1])
        and page.rows.size + 6 + Int(at > 0) <= page_length
    })
    and every at in 1..pages.size { pages[at].brought_forward == pages[at - 1].carried_forward }
}

// The same three rules, as someone with only the text would check them.
pub spec fn keeps_the_rules<L: Layout>(text: [u8], page_length: Int) -> Bool {
  printed = printed_pages(text)
  every at, lines in printed {
    lines.size <= page_length
      and ends_below_its_headings<L>(lines)
      and (at == 0 or carries_to(printed[at - 1], lines))
  }
}

// Whether the line above a page's footer is a sale or a total.
spec fn ends_below_its_headings<L: Layout>(lines: [[u8]]) -> Bool {
  lines.size >= 3 and L.begins_as_figures(lines[lines.size - 3])
}

// Whether a page's last line and the next one's fifth differ only in their first word.
spec fn carries_to(lines: [[u8]], next: [[u8]]) -> Bool {
  foot = lines.last() else return false
  foot.starts_with("Carried forward")
    and next.size > 4
    and next[4] == "Brought forward" + foot[15..]
}

fn page_lines<L: Layout>(
  kind: Kind,
  month: time.YearMonth,
  page: Page<L.Row>,
  number: Int,
  is_last: Bool,
  layout: L,
) -> List<Text> {
  claim shows_page(result, kind, page, number == 1, is_last, layout)
  claim every line in result { is_one_line(line) }

  width = layout.page_width()
  rule = "-".repeat(width)
  var lines: List<Text> = [kind.title_line(month, number, width), "", layout.column_names(), rule]
  if number != 1 {
    lines.push(layout.forward_line("Brought forward", page.brought_forward))
  }

  for row in page.rows { lines.push(layout.row_line(row)) }
  lines.push(rule)
  lines.push(
    if is_last {
      kind.last_line()
    } else {
      layout.forward_line("Carried forward", page.carried_forward)
    }
  )

  lines
}

fn page_text(lines: [Text]) -> Text {
  proved require every line in lines { is_one_line(line) }

  claim lines_on(result) == lines and not result.has('\u{c}')

  var text = ""
  for at, line in lines {
    // Each line that's added is one more line of the text, since none holds a line feed.
    invariant text.bytes.parts('\n') == lines[..at] + [""]

    proof adds_line(text, line, lines[..at])
    text.add(line)
    text.push('\n')
  }

  text
}

pub fn render<L: Layout>(
  kind: Kind,
  month: time.YearMonth,
  pages: [Page<L.Row>],
  layout: L,
) -> Text {
  require pages.size > 0

  claim shows_pages(result, kind, pages, layout)

  var text = ""
  for at, page in pages {
    invariant if at == 0 {
      text.is_empty()
    } else {
      printed_pages(text).size == at and every done in 0..at {
        shows_page(
          printed_pages(text)[done],
          kind,
          pages[done],
          done == 0,
          done + 1 == pages.size,
          layout,
        )
      }
    }

    lines = page_lines(kind, month, page, at + 1, is_last: at + 1 == pages.size, layout)
    if at > 0 { text.add(form_feed) }
    text.add(page_text(lines))
  }

  text
}
