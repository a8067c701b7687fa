part of summary

// What paging proves of the pages is also true of the lines that show them.
proof fn text_keeps_the_rules(text: [u8], pages: [Page], layout: SummaryLayout, page_length: Int) {
  require shows_pages(text, :summary, pages, layout)
  require every at, page in pages {
    summary_paging.ends_with_a_total(page) and page.rows.size + 6 + Int(at > 0) <= page_length
  }

  require every at in 1..pages.size { pages[at].brought_forward == pages[at - 1].carried_forward }

  spec printed = printed_pages(text)
  claim every lines in printed { lines.size <= page_length }
  claim every at, lines in printed { ends_below_its_headings(lines) } by {
    total_is_no_heading(lines[lines.size - 3], pages[at].rows[pages[at].rows.size - 1], layout)
  }

  claim every at in 1..printed.size { carries_to(printed[at - 1], printed[at]) }
}

proof fn total_is_no_heading(line: [u8], row: summary_paging.Row, layout: SummaryLayout) {
  require layout.shows_row(line, row), row is :total(_)
  claim is_total(line)
}
