part of excerpt

// The report of the chosen sales becomes a true excerpt when it's cut at their own total.
pub proof fn cut_is_excerpt(pages: [Page], month: [Sale], selection: Selection) {
  spec chosen = month.filter(sale => is_asked_for(sale, selection.region, selection.branch))
  spec listed = entries_on(pages)

  require is_permutation(sales_in(listed), chosen), all_right(listed, chosen)
  require totals_each_once(listed, chosen), ends_with_totals(listed)

  claim if paging.up_to_total(pages, selection.level()) returns kept {
    is_excerpt(kept, month, selection.region, selection.branch)
  } by {
    kept_is_excerpt(
      pages,
      paging.up_to_total(pages, selection.level()),
      month,
      selection.region,
      selection.branch,
    )
  }
}

proof fn kept_is_excerpt(pages: [Page], kept: [Page], month: [Sale], region: Str, branch: Text?) {
  spec chosen = month.filter(sale => is_asked_for(sale, region, branch))
  spec listed = entries_on(pages)
  spec end = listed.size - if branch is none { 1 } else { 2 }

  require is_permutation(sales_in(listed), chosen), all_right(listed, chosen)
  require totals_each_once(listed, chosen), ends_with_totals(listed)
  require entries_on(kept) == listed[..end]
  require last_row(kept) is some(row) and row is :subtotal(_, _)

  claim is_excerpt(kept, month, region, branch)

  last_row_is_last_entry(kept)
  prove sales_in(listed[end..]).is_empty()
  total_is_of_chosen(listed, end - 1, month, region, branch)
  prove every at in 0..end { is_right(listed[at], month) } by {
    is_right_for_month(listed, at, month, region, branch)
  }
}

proof fn last_row_is_last_entry(pages: [Page]) {
  require last_row(pages) is some(row) and row is :subtotal(_, _)
  claim entries_on(pages).last() is some(last) and last_row(pages) == last.row
}

// A subtotal's groups have a chosen sale, so they begin with the names that were asked for.
proof fn total_is_of_chosen(listed: [Entry], at: Int, month: [Sale], region: Str, branch: Text?) {
  spec chosen = month.filter(sale => is_asked_for(sale, region, branch))

  require 0 <= at < listed.size, listed[at].row is :subtotal(_, _)
  require all_right(listed, chosen), totals_each_once(listed, chosen)

  spec under = listed[at].under
  claim listed[at].row is :subtotal(group, _) and under.size == Int(group.level) + 1
  claim under[0].level == :region and under[0].name == region
  claim if under.size > 1 and branch is some(name) { under[1].name == name }
}

proof fn is_right_for_month(listed: [Entry], at: Int, month: [Sale], region: Str, branch: Text?) {
  spec chosen = month.filter(sale => is_asked_for(sale, region, branch))

  require all_right(listed, chosen), totals_each_once(listed, chosen), ends_with_totals(listed)
  require 0 <= at < listed.size - if branch is none { 1 } else { 2 }

  claim is_right(listed[at], month)

  // The grand total and the region's are only there once, which is below the cut.
  prove is_right(listed[listed.size - 1], chosen)
  totals_differ(listed, at, listed.size - 1, chosen)
  if listed[at].row is :subtotal(_, _) {
    total_is_of_chosen(listed, at, month, region, branch)
    if branch is not none {
      total_is_of_chosen(listed, listed.size - 2, month, region, branch)
      totals_differ(listed, at, listed.size - 2, chosen)  // So this isn't the region's total.
    }
  }
}

proof fn totals_differ(listed: [Entry], at: Int, later: Int, sales: [Sale]) {
  require 0 <= at < later < listed.size, all_right(listed, sales), totals_each_once(listed, sales)
  require listed[later].row is :subtotal(_, _) | :grand_total(_)
  claim if listed[at].row is :subtotal(_, _) | :grand_total(_) {
    listed[at].under != listed[later].under
  }
}
