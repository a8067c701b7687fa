// Decides where each page of a summary breaks, and what it carries forward.
part proofs/summary_paging

import ./contents { Total }
import ./figures { Figures }
import ./frame
import ./paging { PageLength, room_for_rows }
import ./sales { Name }

pub const label_width = 32
pub const branch_indent = "  "

// One printed line of a page's body.
pub type Row =
  | heading(Name)
  | repeated_heading(Name)
  | long_name(Name)  // A branch's name, on a line of its own above its total.
  | total(Total)
  | gap

pub type Page = frame.Page<Row>

spec fn totals_in(rows: [Row]) -> [Total] {
  rows.flat_map(row => if row is :total(total) { [total] } else { [] })
}

pub spec fn totals_on(pages: [Page]) -> [Total] { pages.flat_map(page => totals_in(page.rows)) }

// The region in the last heading among the rows, whether new or repeated.
spec fn last_heading(rows: [Row]) -> Name? {
  row = rows.last() else return none
  if row is :heading(name) | :repeated_heading(name) { return name }
  last_heading(rows[..rows.size - 1])
}

pub spec fn is_long(branch: Name) -> Bool { branch.char_count() > 30 }

// Whether each total is below its own region's heading, and just below its name if that's long.
spec fn are_named(rows: [Row]) -> Bool {
  row = rows.last() else return true
  above = rows[..rows.size - 1]
  are_named(above)
    and if row is :total(total) {
      groups = total.groups
      (groups.size < 1 or last_heading(above) == groups[0].name)
        and (groups.size < 2
          or not is_long(groups[1].name)
          or above.last() == :long_name(groups[1].name))
    }
}

pub spec fn ends_with_a_total(page: Page) -> Bool {
  page.rows.size > 0 and page.rows[page.rows.size - 1] is :total(_)
}

spec fn branch_cents(rows: [Row]) -> Int {
  rows.sum(row => if row is :total(total) and total.groups.size > 1 {
    total.figures.cents
  } else {
    0
  })
}

spec fn branch_quantity(rows: [Row]) -> Int {
  rows.sum(row => if row is :total(total) and total.groups.size > 1 {
    total.figures.quantity
  } else {
    0
  })
}

spec fn adds_up(page: Page) -> Bool {
  page.carried_forward.cents == page.brought_forward.cents + branch_cents(page.rows)
    and page.carried_forward.quantity == page.brought_forward.quantity + branch_quantity(page.rows)
}

pub fn fits_label(branch: Name) -> Bool { branch_indent.size + branch.char_count() <= label_width }

// Returns the rows that a page break never separates: any heading, a total below any long name, and
// the region's total if that comes next.
fn block_rows(total: Total, is_new_region: Bool, region_total: Total?) -> List<Row> {
  claim is_block(result, total, is_new_region, region_total)
  claim totals_in(result) == if region_total is some(closing) { [total, closing] } else { [total] }
  claim 0 < result.size <= 4 and result[result.size - 1] is :total(_)

  var rows = List<Row>()
  if is_new_region and total.region() is some(name) { rows.push(:heading(name)) }
  if total.branch() is some(name) and not fits_label(name) { rows.push(:long_name(name)) }
  rows.push(:total(total))
  if region_total is some(closing) { rows.push(:total(closing)) }
  rows
}

fn add_rows(edit page: Page, rows: [Row]) {
  claim page.rows == old page.rows + rows
  claim page.carried_forward.cents == old page.carried_forward.cents + branch_cents(rows)
  claim page.carried_forward.quantity == old page.carried_forward.quantity + branch_quantity(rows)

  for row in rows {
    if row is :total(total) and total.branch() is not none {
      page.carried_forward.quantity += total.figures.quantity
      page.carried_forward.cents += total.figures.cents
    }
  }

  page.rows.extend(rows)
}

// Starts the next page.
fn continuation(page: Page, open_region: Name?) -> Page {
  rows: List<Row> = if open_region is some(name) { [:repeated_heading(name)] } else { [] }
  Page { brought_forward: page.carried_forward, rows, carried_forward: page.carried_forward }
}

pub fn paginate(totals: [Total], page_length: PageLength) -> List<Page> {
  require totals.size > 0

  // The pages hold the totals once and in order, and each page says whose they are.
  claim totals_on(result) == totals
  claim every page in result { are_named(page.rows) }

  // No heading, long name or blank line is stranded at the foot of a page.
  claim result.size > 0 and every page in result { ends_with_a_total(page) }

  // Each page brings forward what the one before it carried forward.
  claim every at in 1..result.size { result[at].brought_forward == result[at - 1].carried_forward }

  // That starts at nothing, and grows by exactly the branches on each page.
  claim result[0].brought_forward == Figures {} and every page in result { adds_up(page) }

  // Each page fits the paper, with the six lines around its rows and any brought-forward line.
  claim every at, page in result { page.rows.size + 6 + Int(at > 0) <= page_length }

  var pages = List<Page>(), at = 0
  var page = Page { brought_forward: Figures {}, rows: [], carried_forward: Figures {} }
  while at < totals.size {
    invariant 0 <= at <= totals.size
    invariant if at == 0 {
      pages.is_empty() and page.rows.is_empty()
    } else {
      ends_with_a_total(page)
    }

    invariant adds_up(page) and every earlier in pages { adds_up(earlier) }
    invariant totals_on(pages) + totals_in(page.rows) == totals[..at]
    invariant are_named(page.rows) and every earlier in pages { are_named(earlier.rows) }
    invariant if at > 0 and totals[at - 1].region() is some(name) {
      last_heading(page.rows) == name
    }

    total = totals[at]
    is_new_region = at == 0 or totals[at - 1].region() != total.region()
    is_closed = totals.get(at + 1) is some(next) and next.closes(total)
    region_total: Total? = if is_closed { totals[at + 1] } else { none }
    rows = block_rows(total, is_new_region, region_total)

    has_gap = at > 0 and is_new_region
    lines_needed = Int(has_gap) + rows.size
    if page.rows.size + lines_needed > room_for_rows(page_length, is_first: pages.is_empty()) {
      next = continuation(page, if is_new_region { none } else { total.region() })
      pages.push(page)
      page = next
    } else if has_gap {
      page.rows.push(:gap)
    }

    proof block_is_named(page.rows, rows, total, is_new_region, region_total)
    add_rows(edit page, rows)
    at += 1 + Int(is_closed)
  }

  pages.push(page)
  pages
}
