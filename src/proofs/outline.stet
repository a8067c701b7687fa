part of outline

// Whether there's one total for each group of these sales that isn't still open, and no other.
spec fn has_closed_totals(entries: [Entry], sales: [Sale], open: [Group]) -> Bool {
  every groups: List<Group> {
    total_count(entries, groups) == Int(has_sales(groups, sales) and not groups.is_prefix_of(open))
  }
}

// Whether the blocks are right for the first `done` sales, and leave these groups open.
spec fn outlines(blocks: [Block], sales: [Sale], done: Int, open: [Group]) -> Bool {
  opaque
  0 <= done <= sales.size
    and is_chained(blocks)
    and left_open(blocks) == open
    and sales_in(entries_in(blocks)) == sales[..done]
    and all_right(entries_in(blocks), sales)
    and has_closed_totals(entries_in(blocks), sales[..done], open)
}

spec fn open_before_sale(sales: [Sale], at: Int) -> [Group] {
  if not 0 < at < sales.size { return [] }
  groups_of(sales[at])[..shared_depth(sales[at], sales[at - 1])]
}

// Whether these are the totals of a sale's groups, from the given depth inward.
spec fn are_subtotals(
  subtotals: [Figures; levels],
  from: Depth,
  sale: Sale,
  sales: [Sale],
) -> Bool {
  every depth in from..levels {
    is_sum_of_group(subtotals[depth], groups_of(sale)[..depth + 1], sales)
  }
}

spec fn are_headings(rows: [Row], open: [Group], opened: [Group]) -> Bool {
  open_below(open, rows) == opened
    and open.size + rows.size == opened.size
    and sales_in(entries_of(open, rows)).is_empty()
    and every entry in entries_of(open, rows) { entry.row is :heading(_) and is_right(entry, []) }
}

spec fn are_sale_rows(
  rows: [Row],
  sale: Sale,
  open_before: Depth,
  product_total: Figures?,
) -> Bool {
  path = groups_of(sale)
  entries = entries_of(path[..open_before], rows)
  is_closing = product_total is not none
  open_below(path[..open_before], rows) == path[..levels - Int(is_closing)]
    and sales_in(entries) == [sale]
    and (every groups: List<Group> {
      total_count(entries, groups) == Int(is_closing and groups == path)
    })
    and every entry in entries {
      match entry.row {
        :subtotal(group, figures) =>
          entry.under == path and entry.under.last() == group and product_total == figures
        :heading(_) | :sale(_) => is_right(entry, [])
        :grand_total(_) | :repeated_heading(_) | :gap => false
      }
    }
}

// Nothing has been sold in a group before the sale that opens it.
proof fn none_before(sales: [Sale], at: Int, groups: [Group]) {
  require is_grouped(sales), 0 <= at < sales.size, is_under(sales[at], groups)
  require at == 0 or not is_under(sales[at - 1], groups)
  claim every other in sales[..at] { not is_under(other, groups) }
  claim is_sum_of_group(Figures {}, groups, sales[..at])
}

// A group's total is complete once the sale that closes it has been added.
proof fn none_after(sales: [Sale], at: Int, groups: [Group], figures: Figures) {
  require is_grouped(sales), 0 <= at < sales.size, is_under(sales[at], groups)
  require at + 1 == sales.size or not is_under(sales[at + 1], groups)
  require is_sum_of_group(figures, groups, sales[..at + 1])
  claim every other in sales[at + 1..] { not is_under(other, groups) }
  claim is_sum_of_group(figures, groups, sales)
}

proof fn new_groups_start_at_zero(sales: [Sale], at: Int, open_before: Depth) {
  require is_grouped(sales), 0 <= at < sales.size
  require open_before == open_before_sale(sales, at).size
  claim every depth in open_before..levels {
    is_sum_of_group(Figures {}, groups_of(sales[at])[..depth + 1], sales[..at])
  } by {
    none_before(sales, at, groups_of(sales[at])[..depth + 1])
  }
}

proof fn closed_groups_are_complete(
  sales: [Sale],
  at: Int,
  open_after: Depth,
  subtotals: [Figures; levels],
) {
  require is_grouped(sales), 0 <= at < sales.size
  require open_after == open_before_sale(sales, at + 1).size
  require are_subtotals(subtotals, 0, sales[at], sales[..at + 1])
  claim every depth in open_after..levels {
    is_sum_of_group(subtotals[depth], groups_of(sales[at])[..depth + 1], sales)
  } by {
    none_after(sales, at, groups_of(sales[at])[..depth + 1], subtotals[depth])
  }
}

proof fn adds_sale(
  blocks: [Block],
  block: Block,
  sales: [Sale],
  at: Int,
  open_before: Depth,
  product_total: Figures?,
) {
  require is_grouped(sales), 0 <= at < sales.size

  spec path = groups_of(sales[at])

  require block.open_groups == open_before_sale(sales, at), block.open_groups == path[..open_before]
  require outlines(blocks, sales, at, block.open_groups)
  require are_sale_rows(block.rows, sales[at], open_before, product_total)
  require if product_total is some(figures) { is_sum_of_group(figures, path, sales) }

  claim outlines(blocks + [block], sales, at + 1, path[..levels - Int(product_total is not none)])

  spec added = entries_of(block.open_groups, block.rows)
  prove entries_in(blocks + [block]) == entries_in(blocks) + added
  prove all_right(added, sales)
  prove has_closed_totals(
    entries_in(blocks) + added,
    sales[..at + 1],
    path[..levels - Int(product_total is not none)],
  )
}

proof fn adds_subtotal(blocks: [Block], block: Block, sales: [Sale], at: Int, depth: Int) {
  require 0 <= at < sales.size, 0 <= depth < levels

  spec open = groups_of(sales[at])[..depth + 1]

  require outlines(blocks, sales, at + 1, open), block.open_groups == open
  require block.rows is [:subtotal(group, figures)]
    and group == open[depth]
    and is_sum_of_group(figures, open, sales)

  claim outlines(blocks + [block], sales, at + 1, groups_of(sales[at])[..depth])

  spec added = [Entry { under: open, row: block.rows[0] }]
  prove entries_in(blocks + [block]) == entries_in(blocks) + added
  prove has_sales(open, sales[..at + 1])
  prove has_closed_totals(entries_in(blocks) + added, sales[..at + 1], open[..depth])
}

proof fn adds_grand_total(blocks: [Block], block: Block, sales: [Sale]) {
  require outlines(blocks, sales, sales.size, []), block.open_groups.is_empty()
  require block.rows is [:grand_total(figures)] and is_sum_of_group(figures, [], sales)

  spec entries = entries_in(blocks + [block])
  claim is_chained(blocks + [block]) and left_open(blocks + [block]).is_empty()
  claim sales_in(entries) == sales
    and all_right(entries, sales)
    and totals_each_once(entries, sales)

  prove entries == entries_in(blocks) + [Entry { under: [], row: block.rows[0] }]
}

// Whether the last blocks are the totals of a branch and then its region, as far out as this depth.
spec fn ends_by_closing(blocks: [Block], depth: Int) -> Bool {
  if depth >= 2 { return true }
  if depth == 1 {
    return blocks.size >= 1 and closes(blocks[blocks.size - 1], :branch)
  }

  blocks.size >= 2
    and closes(blocks[blocks.size - 2], :branch)
    and closes(blocks[blocks.size - 1], :region)
}

spec fn closes(block: Block, level: Level) -> Bool {
  block.rows.size == 1 and is_subtotal(block.rows[0], level)
}

proof fn adds_one_row(blocks: [Block], block: Block) {
  require block.rows.size == 1
  claim entries_in(blocks + [block])
    == entries_in(blocks) + [Entry { under: block.open_groups, row: block.rows[0] }]
}

proof fn last_blocks_are_totals(blocks: [Block], last: Block) {
  require last.rows is [:grand_total(_)]
  claim if ends_by_closing(blocks, 0) { ends_with_totals(entries_in(blocks + [last])) }

  if ends_by_closing(blocks, 0) {
    spec n = blocks.size
    adds_one_row(blocks[..n - 2], blocks[n - 2])
    adds_one_row(blocks[..n - 1], blocks[n - 1])
  }
}
