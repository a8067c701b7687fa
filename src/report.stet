// Writes a report, and has the older module check it.
import time
import ./compare
import ./layout { Columns }
import ./legacy { Legacy }
import ./outline
import ./paging { PageLength }
import ./sales { Sale, in_report_order }

pub data Report {
  text: Text,
  page_count: Int,
  page_width: Int,
  restored_figures: Int,  // How many the old printer shows as asterisks.
}

pub data NotRecovered {}

pub fn write(month: time.YearMonth, sales: [Sale], page_length: PageLength) -> Report {
  // The extractor read this very text, and found each sale once and nothing else.
  claim if succeeds {
    any Legacy.extract(read) returned found { read == result.text and is_permutation(found, sales) }
  }

  // If it says that no figure was restored, it's the old printer's text, byte for byte.
  claim if succeeds and result.restored_figures == 0 {
    Legacy.print_report(month, sales, page_length) returned result.text
  }

  ordered = in_report_order(sales)
  pages = paging.paginate(outline.blocks(ordered), page_length)
  columns = Columns.fitting(pages)
  text = layout.render(month, pages, columns)

  // The old printer gets the sales unsorted, so that their order is checked too.
  restored_figures = compare.restored_figures(text, Legacy.print_report(month, sales, page_length))
  if Legacy.extract(text) != ordered { fail NotRecovered {} }

  Report { text, page_count: pages.size, page_width: columns.page_width(), restored_figures }
}
