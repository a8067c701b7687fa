// Decides where each page of a summary breaks, and what it carries forward.
import ./contents { Total }
import ./outline { Figures }
import ./paging { PageLength, room_for_rows }
import ./sales { Name }

pub const label_width = 32
pub const branch_indent = "  "

// One printed line of a page's body.
pub type Row =
  | heading(Name)
  | repeated_heading(Name)
  | long_name(Name)  // A branch's name, on a line of its own above its total.
  | total(Total)
  | gap

pub data Page { brought_forward: Figures, rows: List<Row>, carried_forward: Figures }

pub fn fits_label(branch: Name) -> Bool { branch_indent.size + branch.char_count() <= label_width }

// Returns the rows that a page break never separates: any heading, a total below any long name, and
// the region's total if that comes next.
fn block_rows(total: Total, is_new_region: Bool, region_total: Total?) -> List<Row> {
  var rows = List<Row>()
  if is_new_region and total.region() is some(name) { rows.push(:heading(name)) }
  if total.branch() is some(name) and not fits_label(name) { rows.push(:long_name(name)) }
  rows.push(:total(total))
  if region_total is some(closing) { rows.push(:total(closing)) }
  rows
}

fn Page.add(edit self, rows: [Row]) {
  for row in rows {
    if row is :total(total) and total.branch() is not none {
      @carried_forward.quantity += total.figures.quantity
      @carried_forward.cents += total.figures.cents
    }
  }

  @rows.extend(rows)
}

// Starts the page after this one.
fn Page.continuation(self, open_region: Name?) -> Page {
  rows: List<Row> = if open_region is some(name) { [:repeated_heading(name)] } else { [] }
  Page { brought_forward: @carried_forward, rows, carried_forward: @carried_forward }
}

pub fn paginate(totals: [Total], page_length: PageLength) -> List<Page> {
  require totals.size > 0

  var pages = List<Page>(), at = 0
  var page = Page { brought_forward: Figures {}, rows: [], carried_forward: Figures {} }
  while at < totals.size {
    total = totals[at]
    is_new_region = at == 0 or totals[at - 1].region() != total.region()
    is_closed = totals.get(at + 1) is some(next) and next.closes(total)
    rows = block_rows(total, is_new_region, if is_closed { totals[at + 1] } else { none })

    has_gap = at > 0 and is_new_region
    lines_needed = Int(has_gap) + rows.size
    if page.rows.size + lines_needed > room_for_rows(page_length, is_first: pages.is_empty()) {
      next = page.continuation(if is_new_region { none } else { total.region() })
      pages.push(page)
      page = next
    } else if has_gap {
      page.rows.push(:gap)
    }

    page.add(rows)
    at += 1 + Int(is_closed)
  }

  pages.push(page)
  pages
}
