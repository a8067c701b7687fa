// Writes the summary of a report that has passed its checks.
part proofs/summary

import ./contents { has_right_pages, sums_in, sums_of }
import ./frame { carries_to, printed_pages, shows_pages }
import ./paging { entries_on }
import ./report { Report }
import ./summary_layout { SummaryLayout }
import ./summary_paging { Page, totals_on }

pub data Summary { text: Text, page_count: Int }

// Whether the line above a page's footer begins as a total does, and so isn't a heading or a blank.
spec fn ends_below_its_headings(lines: [[u8]]) -> Bool {
  lines.size >= 3 and is_total(lines[lines.size - 3])
}

spec fn is_total(line: [u8]) -> Bool {
  line.starts_with("  ") or line.starts_with("Total for ") or line.starts_with("GRAND TOTAL")
}

pub fn write(written: Report) -> Summary {
  // The text shows the report's totals, apart from the products', in order and with their pages.
  claim any summary_paging.paginate(_, _) returned pages {
    sums_of(totals_on(pages)) == sums_in(entries_on(written.pages))
      and (every total in totals_on(pages) { has_right_pages(total, written.pages) })
      and shows_pages(result.text, :summary, pages, SummaryLayout.fitting(pages))
  }

  claim result.page_count == printed_pages(result.text).size

  // In the text itself, no page is longer than the paper, and none strands a heading.
  claim every lines in printed_pages(result.text) {
    lines.size <= written.page_length and ends_below_its_headings(lines)
  }

  // What a page carries forward, the next one brings forward.
  claim every at in 1..result.page_count {
    carries_to(printed_pages(result.text)[at - 1], printed_pages(result.text)[at])
  }

  pages = summary_paging.paginate(contents.totals(written.pages), written.page_length)
  layout = SummaryLayout.fitting(pages)
  text = frame.render(:summary, written.month, pages, layout)
  proof text_keeps_the_rules(text, pages, layout, written.page_length)
  Summary { text, page_count: pages.size }
}
