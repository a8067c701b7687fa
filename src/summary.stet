// Writes the summary of a report that has passed its checks.
import ./contents
import ./report { Report }
import ./summary_layout { Columns }
import ./summary_paging

pub data Summary { text: Text, page_count: Int }

pub fn write(written: Report) -> Summary {
  pages = summary_paging.paginate(contents.totals(written.pages), written.page_length)
  text = summary_layout.render(written.month, pages, Columns.fitting(pages))
  Summary { text, page_count: pages.size }
}
