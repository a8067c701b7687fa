// What rows mean to someone who reads them from the top. Only claims use this, and it shares no
// code with what it judges.
import ./figures { Figures }
import ./outline { Group, Level, Row }
import ./sales { Sale }

// A row, and the groups whose headings are above it and whose subtotals aren't, outermost first.
pub spec data Entry { under: List<Group>, row: Row }

// The groups that are open below the rows, given those that are open above them.
pub spec fn open_below(open: [Group], rows: [Row]) -> [Group] {
  row = rows.last() else return open
  above = open_below(open, rows[..rows.size - 1])
  match row {
    :heading(group) | :repeated_heading(group) => above + [group]
    :subtotal(_, _) => above[..max(above.size - 1, 0)]
    :sale(_) | :grand_total(_) | :gap => above
  }
}

// Blank lines and repeated headings only come from paging, so they aren't entries.
pub spec fn entries_of(open: [Group], rows: [Row]) -> [Entry] {
  row = rows.last() else return []
  above = rows[..rows.size - 1]
  if row is :gap | :repeated_heading(_) { return entries_of(open, above) }
  entries_of(open, above) + [Entry { under: open_below(open, above), row }]
}

pub spec fn sales_in(entries: [Entry]) -> [Sale] {
  entries.flat_map(entry => if entry.row is :sale(sale) { [sale] } else { [] })
}

pub spec fn is_under(sale: Sale, groups: [Group]) -> Bool {
  groups.size <= 3
    and (groups.size < 1 or groups[0].level == :region and groups[0].name == sale.region)
    and (groups.size < 2 or groups[1].level == :branch and groups[1].name == sale.branch)
    and (groups.size < 3 or groups[2].level == :product and groups[2].name == sale.product)
}

// Whether the figures are the sum of all of the sales that belong under these groups.
pub spec fn is_sum_of_group(figures: Figures, groups: [Group], sales: [Sale]) -> Bool {
  figures.quantity == sales.sum(sale => if is_under(sale, groups) { sale.quantity } else { 0 })
    and figures.cents
      == sales.sum(sale => if is_under(sale, groups) { sale.amount.units } else { 0 })
}

pub spec fn is_right(entry: Entry, sales: [Sale]) -> Bool {
  under = entry.under
  match entry.row {
    :heading(group) => Int(group.level) == under.size
    :sale(sale) => under.size == 3 and is_under(sale, under)
    :subtotal(group, figures) => Int(group.level) + 1 == under.size
      and under.last() == group
      and is_sum_of_group(figures, under, sales)
    :grand_total(figures) => under.is_empty() and is_sum_of_group(figures, [], sales)
    :repeated_heading(_) | :gap => false
  }
}

pub spec fn all_right(entries: [Entry], sales: [Sale]) -> Bool {
  every entry in entries { is_right(entry, sales) }
}

// How many totals there are for these groups. The grand total is the one for no groups.
pub spec fn total_count(entries: [Entry], groups: [Group]) -> Int {
  entries.count(entry => entry.row is :subtotal(_, _) | :grand_total(_) and entry.under == groups)
}

pub spec fn has_sales(groups: [Group], sales: [Sale]) -> Bool {
  any sale in sales { is_under(sale, groups) }
}

// Each group that has sales is totaled once, and so is the whole report, and nothing else is.
pub spec fn totals_each_once(entries: [Entry], sales: [Sale]) -> Bool {
  every groups: List<Group> {
    total_count(entries, groups) == Int(groups.is_empty() or has_sales(groups, sales))
  }
}

pub spec fn is_subtotal(row: Row, level: Level) -> Bool {
  row is :subtotal(group, _) and group.level == level
}

// Whether the last three entries are a branch's total, a region's and the grand total.
pub spec fn ends_with_totals(entries: [Entry]) -> Bool {
  entries.size >= 3
    and is_subtotal(entries[entries.size - 3].row, :branch)
    and is_subtotal(entries[entries.size - 2].row, :region)
    and entries[entries.size - 1].row is :grand_total(_)
}

// Totals don't depend on the order of the sales.
pub proof fn order_is_ignored(entries: [Entry], sorted: [Sale], sales: [Sale]) {
  require is_permutation(sorted, sales),
    all_right(entries, sorted),
    totals_each_once(entries, sorted)
  claim all_right(entries, sales) and totals_each_once(entries, sales)
}
