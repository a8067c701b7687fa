// Writes the summary of a report that has passed its checks.
import ./contents { has_right_pages, sums_in, sums_of }
import ./frame { keeps_the_rules, printed_pages, shows_pages }
import ./paging { entries_on }
import ./report { Report }
import ./summary_layout { SummaryLayout }
import ./summary_paging { totals_on }

pub data Summary { text: Text, page_count: Int }

pub fn write(written: Report) -> Summary {
  // The text shows the report's totals, apart from the products', in order and with their pages.
  claim any summary_paging.paginate(_, _) returned pages {
    sums_of(totals_on(pages)) == sums_in(entries_on(written.pages))
      and (every total in totals_on(pages) { has_right_pages(total, written.pages) })
      and shows_pages(result.text, :summary, pages, SummaryLayout.fitting(pages))
  }

  claim result.page_count == printed_pages(result.text).size

  // In the text itself, no page is longer than the paper or strands a heading, and each brings
  // forward what the one before it carried forward.
  claim keeps_the_rules<SummaryLayout>(result.text, written.page_length)

  pages = summary_paging.paginate(contents.totals(written.pages), written.page_length)
  layout = SummaryLayout.fitting(pages)
  text = frame.render(:summary, written.month, pages, layout)
  proof frame.text_keeps_the_rules(text, :summary, pages, layout, written.page_length)
  Summary { text, page_count: pages.size }
}
