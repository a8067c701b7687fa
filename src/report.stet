// Writes a report, and has the older module check it.
import time
import ./compare
import ./frame { are_sound, keeps_the_rules, shows_pages }
import ./legacy { Legacy }
import ./meaning { all_right, ends_with_totals, sales_in, totals_each_once }
import ./outline { Level }
import ./paging { Page, PageLength, entries_on }
import ./report_layout { ReportLayout }
import ./sales { Sale, in_report_order }

// Only `write` makes one, so it has passed the comparison and the extraction.
pub type Report {
  pub readonly month: time.YearMonth,
  pub readonly page_length: PageLength,
  pub readonly pages: List<Page>,
  pub readonly layout: ReportLayout,
  pub readonly text: Text,
  pub readonly restored_figures: Int,  // How many the old printer shows as asterisks.
}
  claim are_sound<ReportLayout>(@pages, @page_length)

pub data NotRecovered {}

// Whether the pages show each sale once, under its own headings, with the right total for each
// group.
spec fn account_for(pages: [Page], sales: [Sale]) -> Bool {
  entries = entries_on(pages)
  is_permutation(sales_in(entries), sales)
    and all_right(entries, sales)
    and totals_each_once(entries, sales)
    and (sales.is_empty() or ends_with_totals(entries))
}

pub fn write(month: time.YearMonth, sales: [Sale], page_length: PageLength) -> Report {
  // In the text itself, no page is longer than the paper or strands a heading, and each brings
  // forward what the one before it carried forward.
  claim if succeeds { keeps_the_rules<ReportLayout>(result.text, page_length) }

  // It keeps the month, the page length and the pages that were made for that length, for a summary
  // or an excerpt.
  claim if succeeds {
    result.month == month
      and result.page_length == page_length
      and paging.paginate(_, page_length) returned result.pages
  }

  // Those pages account for the sales, in whatever order they came, and the text shows them.
  claim if succeeds {
    account_for(result.pages, sales)
      and result.layout == ReportLayout.fitting(result.pages)
      and result.text == frame.render(:report, month, result.pages, result.layout)
  }

  // The extractor read this very text, and found each sale once and nothing else.
  claim if succeeds {
    any Legacy.extract(read) returned found { read == result.text and is_permutation(found, sales) }
  }

  // If the figures on those pages fit their columns, it says that none was restored.
  claim if succeeds {
    every paging.paginate(_, _) returned pages {
      if report_layout.figures_fit(pages) { result.restored_figures == 0 }
    }
  }

  // If it says that no figure was restored, it's the old printer's text, byte for byte.
  claim if succeeds and result.restored_figures == 0 {
    Legacy.print_report(month, sales, page_length) returned result.text
  }

  // Even if it's widened, it has the lines that the old printer gave for the same request.
  claim if succeeds {
    any Legacy.print_report(old_month, old_sales, old_length) returned old_text {
      old_month == month
        and old_sales == sales
        and old_length == page_length
        and compare.has_same_lines(result.text, old_text)
    }
  }

  ordered = in_report_order(sales)
  pages = paging.paginate(outline.blocks(ordered), page_length)
  proof meaning.order_is_ignored(entries_on(pages), ordered, sales)
  layout = ReportLayout.fitting(pages)
  text = frame.render(:report, month, pages, layout)
  proof frame.text_keeps_the_rules(text, :report, pages, layout, page_length)

  // The old printer gets the sales unsorted, so that their order is checked too.
  restored_figures =
    compare.restored_figures(text, Legacy.print_report(month, sales, page_length), layout.columns)
  if Legacy.extract(text) != ordered { fail NotRecovered {} }

  Report { month, page_length, pages, layout, text, restored_figures }
}

// Returns the report of one region's or branch's sales, under a title that says that they aren't
// the whole month. It ends at that group's total, since those below would claim more than they
// cover.
pub fn Report.as_excerpt(self, level: Level) -> Text {
  // The text shows just the report's pages down to that total, and each is titled as an excerpt.
  claim shows_pages(result, :excerpt, paging.up_to_total(@pages, level), @layout)

  // It keeps the same rules on pages as the report.
  claim keeps_the_rules<ReportLayout>(result, @page_length)

  kept = paging.up_to_total(@pages, level)
  text = frame.render(:excerpt, @month, kept, @layout)
  proof frame.text_keeps_the_rules(text, :excerpt, kept, @layout, @page_length)
  text
}
