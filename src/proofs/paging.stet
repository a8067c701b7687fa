part of paging

// Rows that are added to a page are read under the groups that it has left open.
proof fn entries_go_on(above: [Row], below: [Row]) {
  spec open = open_below([], above)
  claim open_below([], above + below) == open_below(open, below)
  claim entries_of([], above + below) == entries_of([], above) + entries_of(open, below)

  if below.size > 0 { entries_go_on(above, below[..below.size - 1]) }
}

spec fn has_no_subtotal(entries: [Entry], level: Level) -> Bool {
  every entry in entries { not is_subtotal(entry.row, level) }
}

proof fn entries_are_rows(open: [Group], rows: [Row], level: Level) {
  claim if every row in rows { not is_subtotal(row, level) } {
    has_no_subtotal(entries_of(open, rows), level)
  }

  if rows.size > 0 { entries_are_rows(open, rows[..rows.size - 1], level) }
}

// What's kept ends with a subtotal of the level and what's left has none, which fixes the cut.
proof fn cut_at_last_total(pages: [Page], kept: [Page], at: Int, total_at: Int, level: Level) {
  require 0 <= at < pages.size, 0 <= total_at < pages[at].rows.size
  require kept.size == at + 1, kept[..at] == pages[..at]

  spec rows = pages[at].rows

  require kept[at].rows == rows[..total_at + 1], is_subtotal(rows[total_at], level)
  require every i in total_at + 1..rows.size { not is_subtotal(rows[i], level) }
  require has_no_subtotal(entries_on(pages[at + 1..]), level)

  spec entries = entries_on(pages)
  claim if ends_with_totals(entries) and level != :product {
    entries_on(kept) == entries[..entries.size - if level == :region { 1 } else { 2 }]
  }

  spec above = rows[..total_at + 1]
  spec below = rows[total_at + 1..]
  entries_go_on(above, below)
  entries_are_rows(open_below([], above), below, level)
  spec left = entries_of(open_below([], above), below) + entries_on(pages[at + 1..])
  prove kept == pages[..at] + [kept[at]]
  prove pages == pages[..at] + [pages[at]] + pages[at + 1..]
  prove entries == entries_on(kept) + left
}
