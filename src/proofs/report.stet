part of report

// What paging proves of the pages is also true of the lines that show them.
proof fn text_keeps_the_rules(
  text: [u8],
  kind: Kind,
  pages: [Page],
  layout: ReportLayout,
  page_length: Int,
) {
  require shows_pages(text, kind, pages, layout), are_sound(pages, page_length)

  spec printed = printed_pages(text)
  claim every lines in printed { lines.size <= page_length }
  claim every at, lines in printed { ends_below_its_headings(lines) } by {
    figures_are_no_heading(lines[lines.size - 3], pages[at].rows[pages[at].rows.size - 1], layout)
  }

  claim every at in 1..printed.size { carries_to(printed[at - 1], printed[at]) }
}

proof fn figures_are_no_heading(line: [u8], row: outline.Row, layout: ReportLayout) {
  require layout.shows_row(line, row), outline.has_figures(row)
  claim is_sale_or_total(line)
}
