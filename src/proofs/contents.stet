part of contents

// Whether each region and branch that has a heading among the entries has been given a first page.
spec fn has_headings(first_pages: Map<List<Group>, Int>, entries: [Entry]) -> Bool {
  every entry in entries {
    if entry.row is :heading(group) and group.level != :product {
      first_pages.has(entry.under + [group])
    }
  }
}

proof fn row_is_an_entry(rows: [Row], at: Int) {
  require 0 <= at < rows.size
  claim if rows[at] is not :gap | :repeated_heading(_) {
    entries_of([], rows).has(Entry { under: open_below([], rows[..at]), row: rows[at] })
  }

  if at + 1 < rows.size { row_is_an_entry(rows[..rows.size - 1], at) }
}
