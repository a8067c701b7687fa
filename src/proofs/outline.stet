part of outline

// Whether there's one total for each group of these sales that isn't still open, and no other.
spec fn has_closed_totals(listed: [Entry], sales: [Sale], open: [Group]) -> Bool {
  every groups: List<Group> {
    total_count(listed, groups) == Int(has_sales(groups, sales) and not groups.is_prefix_of(open))
  }
}

// Nothing has been sold in a group before the sale that opens it.
proof fn none_before(sales: [Sale], at: Int, groups: [Group]) {
  require is_grouped(sales), 0 <= at < sales.size, is_under(sales[at], groups)
  require at == 0 or not is_under(sales[at - 1], groups)
  claim every other in sales[..at] { not is_under(other, groups) }
  claim is_total(Figures {}, groups, sales[..at])
}

// A group's total is complete once the sale that closes it has been added.
proof fn none_after(sales: [Sale], at: Int, groups: [Group], figures: Figures) {
  require is_grouped(sales), 0 <= at < sales.size, is_under(sales[at], groups)
  require at + 1 == sales.size or not is_under(sales[at + 1], groups)
  require is_total(figures, groups, sales[..at + 1])
  claim every other in sales[at + 1..] { not is_under(other, groups) }
  claim is_total(figures, groups, sales)
}

// The groups that a sale opens are new, so none of them has been totaled yet.
proof fn sale_keeps_totals(
  listed: [Entry],
  added: [Entry],
  sales: [Sale],
  at: Int,
  open_before: Depth,
  is_closing: Bool,
) {
  require is_grouped(sales), 0 <= at < sales.size

  spec path = groups_of(sales[at])

  require open_before == if at > 0 { shared_depth(sales[at], sales[at - 1]) } else { 0 }
  require has_closed_totals(listed, sales[..at], path[..open_before])
  require every groups: List<Group> {
    total_count(added, groups) == Int(is_closing and groups == path)
  }

  claim has_closed_totals(listed + added, sales[..at + 1], path[..levels - Int(is_closing)])

  prove every groups: List<Group> { is_under(sales[at], groups) == groups.is_prefix_of(path) }
  prove every groups: List<Group> {
    has_sales(groups, sales[..at + 1])
      == (has_sales(groups, sales[..at]) or is_under(sales[at], groups))
  }

  prove every groups: List<Group> {
    if is_under(sales[at], groups) and groups.size > open_before {
      not has_sales(groups, sales[..at])
    }
  } by {
    if is_under(sales[at], groups) and groups.size > open_before { none_before(sales, at, groups) }
  }

  prove every groups: List<Group> {
    total_count(listed + added, groups) == total_count(listed, groups) + total_count(added, groups)
  }
}

// A subtotal is the one total of the innermost open group.
proof fn subtotal_closes(listed: [Entry], sales: [Sale], sale: Sale, depth: Int, row: Row) {
  require 0 <= depth < levels, sales.has(sale), row is :subtotal(_, _)

  spec open = groups_of(sale)[..depth + 1]

  require has_closed_totals(listed, sales, open)

  claim has_closed_totals(listed + [Entry { under: open, row }], sales, open[..depth])
  prove has_sales(open, sales)
}
