// Decides where each page breaks, and what it carries forward.
import ./outline { Block, Figures, Row, has_figures, max_block_lines }

const header_lines = 4  // The title, a blank line, the columns' names and a rule.
const footer_lines = 2  // A rule, and the carried-forward line or the end of the report.

// The shortest page has room for its brought-forward line and the tallest block.
pub const min_page_length = header_lines + 1 + max_block_lines + footer_lines

pub type PageLength = Int where it >= min_page_length

pub data Page { brought_forward: Figures, rows: List<Row>, carried_forward: Figures }

// Only the first page has no brought-forward line.
fn room_for_rows(page_length: PageLength, is_first: Bool) -> Int {
  page_length - header_lines - footer_lines - (if is_first { 0 } else { 1 })
}

spec fn cents_sold(rows: [Row]) -> Int {
  rows.sum(row => if row is :sale(sale) { sale.amount.units } else { 0 })
}

spec fn adds_up(page: Page) -> Bool {
  page.carried_forward.cents == page.brought_forward.cents + cents_sold(page.rows)
}

spec fn ends_with_figures(page: Page) -> Bool {
  page.rows.size > 0 and has_figures(page.rows[page.rows.size - 1])
}

fn Page.add(edit self, rows: [Row]) {
  claim @rows == old @rows + rows
  claim @carried_forward.cents == old @carried_forward.cents + cents_sold(rows)

  for row in rows {
    if row is :sale(sale) { @carried_forward.add(sale) }
  }

  @rows.extend(rows)
}

// Starts the page after this one, for a block that didn't fit.
fn Page.continuation(self, block: Block) -> Page {
  claim adds_up(result)

  Page {
    brought_forward: @carried_forward,
    rows: block.open_groups.map(group => Row.repeated_heading(group)),
    carried_forward: @carried_forward,
  }
}

pub fn paginate(blocks: [Block], page_length: PageLength) -> List<Page> {
  require blocks.size > 0

  // No heading, new or repeated, is stranded at the foot of a page.
  claim result.size > 0 and every page in result { ends_with_figures(page) }

  // Each page brings forward what the one before it carried forward.
  claim every at in 1..result.size { result[at].brought_forward == result[at - 1].carried_forward }

  // That amount starts at nothing, and grows by exactly the sales on each page.
  claim result[0].brought_forward.cents == 0 and every page in result { adds_up(page) }

  // A page break neither loses money nor counts it twice.
  claim result[result.size - 1].carried_forward.cents == blocks.sum(block => cents_sold(block.rows))

  // Each page fits the paper, with the six lines around its rows and any brought-forward line.
  claim every at, page in result { page.rows.size + 6 + Int(at > 0) <= page_length }

  var pages = List<Page>()
  var page = Page { brought_forward: Figures {}, rows: [], carried_forward: Figures {} }
  for at, block in blocks {
    invariant if at == 0 {
      pages.is_empty() and page.rows.is_empty()
    } else {
      ends_with_figures(page)
    }

    lines_needed = Int(block.has_gap) + block.rows.size
    if page.rows.size + lines_needed > room_for_rows(page_length, is_first: pages.is_empty()) {
      next = page.continuation(block)
      pages.push(page)
      page = next
    } else if block.has_gap {
      page.rows.push(:gap)
    }

    page.add(block.rows)
  }

  pages.push(page)
  pages
}
