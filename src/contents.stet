// Reads the totals of the regions and branches off a report's pages, and notes where each group is.
import ./outline { Figures, Group }
import ./paging { Page }
import ./sales { Name }

// The groups are a region and its branch, a region alone, or none for the grand total.
pub data Total { groups: List<Group>, first_page: Int, last_page: Int, figures: Figures }

pub fn Total.region(self) -> Name? { @groups.get(0)?.name }
pub fn Total.branch(self) -> Name? { @groups.get(1)?.name }

// Whether this is the total of the region that the other is in.
pub fn Total.closes(self, other: Total) -> Bool {
  @groups.size == 1 and @region() == other.region()
}

// Returns them in the report's order, so a region follows its branches.
pub fn totals(pages: [Page]) -> List<Total> {
  var found = List<Total>(), first_pages = Map<List<Group>, Int>()
  for at, page in pages {
    number = at + 1
    var open = List<Group>()
    for row in page.rows {
      match row {
        :heading(group) => {
          open.push(group)
          if group.level != :product { _ = first_pages.get_or_insert(open, number) }
        }
        :repeated_heading(group) => open.push(group)
        :subtotal(group, figures) => {
          if group.level != :product {
            first_page = first_pages.get(open) else panic("a heading comes before its subtotal")
            found.push(Total { groups: open, first_page, last_page: number, figures })
          }

          _ = open.pop()
        }
        :grand_total(figures) =>
          found.push(Total { groups: [], first_page: 1, last_page: number, figures })
        :sale(_) | :gap => {}
      }
    }
  }

  found
}
