// Reads the totals of the regions and branches off a report's pages, and notes where each group is.
part proofs/contents

import ./figures { Figures }
import ./meaning { Entry, entries_of, open_below }
import ./outline { Group, Row }
import ./paging { Page, entries_on }
import ./sales { Name }

// The groups are a region and its branch, a region alone, or none for the grand total.
pub data Total { groups: List<Group>, first_page: Int, last_page: Int, figures: Figures }

pub fn Total.region(self) -> Name? { @groups.get(0)?.name }
pub fn Total.branch(self) -> Name? { @groups.get(1)?.name }

// Whether this is the total of the region that the other is in.
pub fn Total.closes(self, other: Total) -> Bool {
  @groups.size == 1 and @region() == other.region()
}

// Whether these groups' innermost has its heading on the page, below the others' and not repeated.
spec fn is_headed_on(page: Page, groups: [Group]) -> Bool {
  any entry in entries_of([], page.rows) {
    entry.row is :heading(group) and entry.under + [group] == groups
  }
}

spec fn is_totaled_on(page: Page, total: Total) -> Bool {
  any entry in entries_of([], page.rows) {
    entry.row is :subtotal(_, figures) and entry.under == total.groups and figures == total.figures
  }
}

spec fn starts_on(pages: [Page], number: Int, groups: [Group]) -> Bool {
  1 <= number <= pages.size
    and is_headed_on(pages[number - 1], groups)
    and every earlier in pages[..number - 1] { not is_headed_on(earlier, groups) }
}

// Whether someone who turns to these pages finds the group's first heading, and then its subtotal.
pub spec fn has_right_pages(total: Total, pages: [Page]) -> Bool {
  if total.groups.is_empty() {
    return total.first_page == 1 and total.last_page == pages.size
  }

  starts_on(pages, total.first_page, total.groups)
    and total.first_page <= total.last_page <= pages.size
    and is_totaled_on(pages[total.last_page - 1], total)
}

pub spec data Sum { groups: List<Group>, figures: Figures }

// All of the totals among the entries, apart from the products'.
pub spec fn sums_in(entries: [Entry]) -> [Sum] {
  entries.flat_map(entry => match entry.row {
    :subtotal(group, figures) if group.level != :product => [Sum { groups: entry.under, figures }]
    :grand_total(figures) => [Sum { groups: [], figures }]
    else => []
  })
}

pub spec fn sums_of(totals: [Total]) -> [Sum] {
  totals.map(total => Sum { groups: total.groups, figures: total.figures })
}

// Returns them in the report's order, so a region follows its branches.
pub fn totals(pages: [Page]) -> List<Total> {
  claim sums_of(result) == sums_in(entries_on(pages))
  claim every total in result { has_right_pages(total, pages) }

  var found = List<Total>(), first_pages = Map<List<Group>, Int>()
  for at, page in pages {
    invariant sums_of(found) == sums_in(entries_on(pages[..at]))
    invariant every total in found { has_right_pages(total, pages) }
    invariant every groups, first in first_pages { first <= at and starts_on(pages, first, groups) }
    invariant every earlier in pages[..at] {
      has_headings(first_pages, entries_of([], earlier.rows))
    }

    number = at + 1
    var open = List<Group>()
    for done, row in page.rows {
      invariant open == open_below([], page.rows[..done])
      invariant sums_of(found)
        == sums_in(entries_on(pages[..at])) + sums_in(entries_of([], page.rows[..done]))
      invariant every total in found { has_right_pages(total, pages) }
      invariant every groups, first in first_pages {
        first <= number and starts_on(pages, first, groups)
      }

      invariant every earlier in pages[..at] {
        has_headings(first_pages, entries_of([], earlier.rows))
      }

      invariant has_headings(first_pages, entries_of([], page.rows[..done]))

      proof row_is_an_entry(page.rows, done)
      match row {
        :heading(group) => {
          open.push(group)
          if group.level != :product { _ = first_pages.get_or_insert(open, number) }
        }
        :repeated_heading(group) => open.push(group)
        :subtotal(group, figures) => {
          if group.level != :product {
            first_page = first_pages.get(open) else panic("a heading comes before its subtotal")
            found.push(Total { groups: open, first_page, last_page: number, figures })
          }

          _ = open.pop()
        }
        :grand_total(figures) =>
          found.push(Total { groups: [], first_page: 1, last_page: pages.size, figures })
        :sale(_) | :gap => {}
      }
    }
  }

  found
}
