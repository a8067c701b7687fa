part of excerpt

// The report of the chosen sales becomes a true excerpt when it's cut at their own total.
pub proof fn cut_is_excerpt(pages: [Page], all_sales: [Sale], selection: Selection) {
  spec chosen = all_sales.filter(sale => is_asked_for(sale, selection))
  spec entries = entries_on(pages)

  require is_permutation(sales_in(entries), chosen), all_right(entries, chosen)
  require totals_each_once(entries, chosen), ends_with_totals(entries)

  claim if paging.up_to_total(pages, selection.level()) returns kept {
    is_excerpt(kept, all_sales, selection)
  } by {
    kept_is_excerpt(pages, paging.up_to_total(pages, selection.level()), all_sales, selection)
  }
}

proof fn kept_is_excerpt(pages: [Page], kept: [Page], all_sales: [Sale], selection: Selection) {
  spec chosen = all_sales.filter(sale => is_asked_for(sale, selection))
  spec entries = entries_on(pages)
  spec end = entries.size - if selection.branch is none { 1 } else { 2 }

  require is_permutation(sales_in(entries), chosen), all_right(entries, chosen)
  require totals_each_once(entries, chosen), ends_with_totals(entries)
  require entries_on(kept) == entries[..end]
  require last_row(kept) is some(row) and row is :subtotal(_, _)

  claim is_excerpt(kept, all_sales, selection)

  last_row_is_last_entry(kept)
  prove sales_in(entries[end..]).is_empty()
  total_is_of_chosen(entries, end - 1, all_sales, selection)
  prove every at in 0..end { is_right(entries[at], all_sales) } by {
    is_right_for_all_sales(entries, at, all_sales, selection)
  }
}

proof fn last_row_is_last_entry(pages: [Page]) {
  require last_row(pages) is some(row) and row is :subtotal(_, _)
  claim entries_on(pages).last() is some(last) and last_row(pages) == last.row
}

// A subtotal's groups have a chosen sale, so they begin with the names that were asked for.
proof fn total_is_of_chosen(entries: [Entry], at: Int, all_sales: [Sale], selection: Selection) {
  spec chosen = all_sales.filter(sale => is_asked_for(sale, selection))

  require 0 <= at < entries.size, entries[at].row is :subtotal(_, _)
  require all_right(entries, chosen), totals_each_once(entries, chosen)

  spec under = entries[at].under
  claim entries[at].row is :subtotal(group, _) and under.size == Int(group.level) + 1
  claim under[0].level == :region and under[0].name == selection.region
  claim if under.size > 1 and selection.branch is some(name) { under[1].name == name }
}

proof fn is_right_for_all_sales(
  entries: [Entry],
  at: Int,
  all_sales: [Sale],
  selection: Selection,
) {
  spec chosen = all_sales.filter(sale => is_asked_for(sale, selection))

  require all_right(entries, chosen), totals_each_once(entries, chosen), ends_with_totals(entries)
  require 0 <= at < entries.size - if selection.branch is none { 1 } else { 2 }

  claim is_right(entries[at], all_sales)

  // The grand total and the region's are only there once, which is below the cut.
  prove is_right(entries[entries.size - 1], chosen)
  totals_differ(entries, at, entries.size - 1, chosen)
  if entries[at].row is :subtotal(_, _) {
    total_is_of_chosen(entries, at, all_sales, selection)
    if selection.branch is not none {
      total_is_of_chosen(entries, entries.size - 2, all_sales, selection)
      totals_differ(entries, at, entries.size - 2, chosen)  // So this isn't the region's total.
    }
  }
}

proof fn totals_differ(entries: [Entry], at: Int, later: Int, sales: [Sale]) {
  require 0 <= at < later < entries.size,
    all_right(entries, sales),
    totals_each_once(entries, sales)
  require entries[later].row is :subtotal(_, _) | :grand_total(_)
  claim if entries[at].row is :subtotal(_, _) | :grand_total(_) {
    entries[at].under != entries[later].under
  }
}
