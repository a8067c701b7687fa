// Decides where each page breaks, and what it carries forward.
part proofs/paging

import ./figures { Figures }
import ./frame { footer_lines, header_lines }
import ./meaning { Entry, ends_with_totals, entries_of, is_subtotal, open_below }
import ./outline {
  Block, Group, Level, Row, entries_in, has_figures, is_chained, left_open, max_block_lines,
}

// The shortest page has room for its brought-forward line and the tallest block.
pub const min_page_length = header_lines + 1 + max_block_lines + footer_lines

pub type PageLength = Int where it >= min_page_length

pub type Page = frame.Page<Row>

// Only the first page has no brought-forward line.
pub fn room_for_rows(page_length: PageLength, is_first: Bool) -> Int {
  page_length - header_lines - footer_lines - (if is_first { 0 } else { 1 })
}

spec fn cents_sold(rows: [Row]) -> Int {
  rows.sum(row => if row is :sale(sale) { sale.amount.units } else { 0 })
}

spec fn quantity_sold(rows: [Row]) -> Int {
  rows.sum(row => if row is :sale(sale) { sale.quantity } else { 0 })
}

spec fn adds_up(page: Page) -> Bool {
  page.carried_forward.cents == page.brought_forward.cents + cents_sold(page.rows)
    and page.carried_forward.quantity == page.brought_forward.quantity + quantity_sold(page.rows)
}

// Each page is read by itself, so a row is only under the headings that are on its own page.
pub spec fn entries_on(pages: [Page]) -> [Entry] {
  pages.flat_map(page => entries_of([], page.rows))
}

// Whether the rows begin by repeating these groups' headings, and repeat no other.
spec fn repeats(rows: [Row], open: [Group]) -> Bool {
  open.size <= rows.size and every at, row in rows {
    if at < open.size {
      row == :repeated_heading(open[at])
    } else {
      row is not :repeated_heading(_)
    }
  }
}

// The groups that are still open at the foot of the last page.
spec fn open_at_foot(pages: [Page]) -> [Group] {
  page = pages.last() else return []
  open_below([], page.rows)
}

pub spec fn ends_with_figures(page: Page) -> Bool {
  page.rows.size > 0 and has_figures(page.rows[page.rows.size - 1])
}

fn add_rows(edit page: Page, rows: [Row]) {
  claim page.rows == old page.rows + rows
  claim page.carried_forward.cents == old page.carried_forward.cents + cents_sold(rows)
  claim page.carried_forward.quantity == old page.carried_forward.quantity + quantity_sold(rows)

  for row in rows {
    if row is :sale(sale) { page.carried_forward.add(sale) }
  }

  page.rows.extend(rows)
}

// Starts the next page, for a block that didn't fit.
fn continuation(page: Page, block: Block) -> Page {
  claim adds_up(result)
  claim repeats(result.rows, block.open_groups)
  claim open_below([], result.rows) == block.open_groups and entries_of([], result.rows).is_empty()

  rows = block.open_groups.map(group => Row.repeated_heading(group))
  Page { brought_forward: page.carried_forward, rows, carried_forward: page.carried_forward }
}

pub fn paginate(blocks: [Block], page_length: PageLength) -> List<Page> {
  require blocks.size > 0
  proved require is_chained(blocks)

  // The pages hold the outline's rows, once and in order, each under the same headings.
  claim entries_on(result) == entries_in(blocks)

  // Each page begins with the headings of just the groups that the page before it left open.
  claim every at, page in result { repeats(page.rows, open_at_foot(result[..at])) }

  // No heading, new or repeated, is stranded at the foot of a page.
  claim result.size > 0 and every page in result { ends_with_figures(page) }

  // Each page brings forward what the one before it carried forward.
  claim every at in 1..result.size { result[at].brought_forward == result[at - 1].carried_forward }

  // Its quantity and amount start at nothing, and grow by exactly the sales on each page.
  claim result[0].brought_forward == Figures {} and every page in result { adds_up(page) }

  // A page break neither loses goods or money nor counts them twice.
  claim result[result.size - 1].carried_forward.cents == blocks.sum(block => cents_sold(block.rows))
  claim result[result.size - 1].carried_forward.quantity
    == blocks.sum(block => quantity_sold(block.rows))

  // Each page fits the paper, with the six lines around its rows and any brought-forward line.
  claim every at, page in result { page.rows.size + 6 + Int(at > 0) <= page_length }

  var pages = List<Page>()
  var page = Page { brought_forward: Figures {}, rows: [], carried_forward: Figures {} }
  for at, block in blocks {
    invariant if at == 0 {
      pages.is_empty() and page.rows.is_empty()
    } else {
      ends_with_figures(page)
    }

    invariant entries_on(pages) + entries_of([], page.rows) == entries_in(blocks[..at])
    invariant open_below([], page.rows) == left_open(blocks[..at])
    invariant repeats(page.rows, open_at_foot(pages))
    invariant every i, earlier in pages { repeats(earlier.rows, open_at_foot(pages[..i])) }

    lines_needed = Int(block.has_gap) + block.rows.size
    if page.rows.size + lines_needed > room_for_rows(page_length, is_first: pages.is_empty()) {
      next = continuation(page, block)
      pages.push(page)
      page = next
    } else if block.has_gap {
      page.rows.push(:gap)
    }

    proof entries_go_on(page.rows, block.rows)
    add_rows(edit page, block.rows)
  }

  pages.push(page)
  pages
}

// Whether these are the first of the pages, unchanged but for rows missing from the foot of the
// last.
pub spec fn is_start_of(kept: [Page], pages: [Page]) -> Bool {
  last = kept.size - 1
  0 <= last < pages.size
    and kept[..last] == pages[..last]
    and kept[last].brought_forward == pages[last].brought_forward
    and kept[last].rows.is_prefix_of(pages[last].rows)
}

pub spec fn last_row(pages: [Page]) -> Row? { pages.last()?.rows.last() }

// Returns the pages down to their last subtotal of this level. No row moves to another page.
pub fn up_to_total(pages: [Page], level: Level) -> List<Page> {
  claim is_start_of(result, pages)
  claim last_row(result) is some(row) and is_subtotal(row, level)

  // A report loses just its grand total, and for a branch, its last region's total.
  spec entries = entries_on(pages)
  claim if ends_with_totals(entries) and level != :product {
    entries_on(result) == entries[..entries.size - if level == :region { 1 } else { 2 }]
  }

  for at, page in reverse pages {
    // The pages that have been passed over have no such subtotal.
    invariant has_no_subtotal(entries_on(pages[at..]), level)

    proof entries_are_rows([], page.rows, level)
    total_at = page.rows.find_last_where(row => row is :subtotal(group, _) and group.level == level)
      else continue
    var kept = copy pages[..at + 1]
    kept[at].rows.truncate(total_at + 1)
    proof cut_at_last_total(pages, kept, at, total_at, level)
    return kept
  }

  panic("pages with a sale have a subtotal of each level")
}
