part of report

// What paging proves of the pages is also true of the lines that show them.
proof fn text_keeps_the_rules(
  printed: [[[u8]]],
  kind: Kind,
  pages: [Page],
  columns: Columns,
  page_length: Int,
) {
  require printed.size == pages.size
  require every at, page in pages {
    report_layout.shows_page(printed[at], kind, page, at == 0, at + 1 == pages.size, columns)
  }

  require are_sound(pages, page_length)

  claim every lines in printed { lines.size <= page_length }
  claim every at, lines in printed { ends_below_its_headings(lines) } by {
    figures_are_no_heading(lines[lines.size - 3], pages[at].rows[pages[at].rows.size - 1], columns)
  }

  claim every at in 1..printed.size { carries_to(printed[at - 1], printed[at]) }
}

proof fn figures_are_no_heading(line: [u8], row: outline.Row, columns: Columns) {
  require report_layout.shows_row(line, row, columns), outline.has_figures(row)
  claim is_sale_or_total(line)
}
