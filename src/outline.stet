// The report's headings, sales and nested subtotals, before they're divided into pages.
part proofs/outline

import ./figures { Figures }
import ./meaning {
  Entry, all_right, ends_with_totals, entries_of, is_subtotal, has_sales, is_right, is_sum_of_group,
  is_under, open_below, sales_in, total_count, totals_each_once,
}
import ./sales { Name, Sale, is_grouped }

pub table Level | title: Str | plural: Str {
  region        | "Region"   | "regions"
  branch        | "Branch"   | "branches"
  product       | "Product"  | "products"
}

const levels = 3
const product_depth = levels - 1

type Depth = Int where 0 <= it <= levels

pub data Group { level: Level, name: Name }

// One printed line of a page's body.
pub type Row =
  | heading(Group)
  | sale(Sale)
  | subtotal(Group, Figures)
  | grand_total(Figures)
  | repeated_heading(Group)
  | gap

pub spec fn has_figures(row: Row) -> Bool { row is :sale(_) | :subtotal(_, _) | :grand_total(_) }

// Rows that a page break never separates.
pub type Block {
  pub readonly open_groups: List<Group>,  // Their headings are repeated if the block starts a page.
  pub readonly has_gap: Bool = false,     // A blank line goes above it, unless it starts a page.
  pub readonly rows: List<Row>,
}
  claim @rows.size > 0 and has_figures(@rows[@rows.size - 1])
  claim @open_groups.size + @rows.size <= max_block_lines
  claim every row in @rows { row is not :repeated_heading(_) | :gap }

// A heading for each level, a sale and its product's subtotal.
pub const max_block_lines = levels + 2

fn groups_of(sale: Sale) -> [Group; levels] {
  [
    Group { level: :region, name: sale.region },
    Group { level: :branch, name: sale.branch },
    Group { level: :product, name: sale.product },
  ]
}

// How many groups, counted from the region inward, hold both sales.
fn shared_depth(sale: Sale, other: Sale) -> Depth {
  if sale.region != other.region { return 0 }
  if sale.branch != other.branch { return 1 }
  if sale.product != other.product { return 2 }
  levels
}

pub spec fn entries_in(blocks: [Block]) -> [Entry] {
  blocks.flat_map(block => entries_of(block.open_groups, block.rows))
}

// The groups that the last block leaves open.
pub spec fn left_open(blocks: [Block]) -> [Group] {
  block = blocks.last() else return []
  open_below(block.open_groups, block.rows)
}

// Whether each block lists just the groups that the blocks before it left open.
pub spec fn is_chained(blocks: [Block]) -> Bool {
  every at, block in blocks { block.open_groups == left_open(blocks[..at]) }
}

// Returns the headings that a sale opens, the sale, and its product's subtotal if that ends here.
fn sale_rows(sale: Sale, open_before: Depth, product_total: Figures?) -> List<Row> {
  claim are_sale_rows(result, sale, open_before, product_total)

  // They meet a Block's claims.
  claim 0 < result.size <= max_block_lines - open_before and has_figures(result[result.size - 1])
  claim every row in result { row is not :repeated_heading(_) | :gap }

  groups = groups_of(sale)
  var rows = List<Row>()
  for depth in open_before..levels {
    invariant are_headings(rows, groups[..open_before], groups[..depth])

    rows.push(:heading(groups[depth]))
  }

  rows.push(:sale(sale))
  if product_total is some(figures) { rows.push(:subtotal(groups[product_depth], figures)) }
  rows
}

pub fn blocks(sales: [Sale]) -> List<Block> {
  proved require is_grouped(sales)

  // It holds each sale once, in order, and no other.
  claim sales_in(entries_in(result)) == sales

  // Each sale is under its own headings, and each total is the sum of all of its group's sales.
  claim all_right(entries_in(result), sales)

  // No group is split in two, or left without a total.
  claim totals_each_once(entries_in(result), sales)

  // Each heading is closed by its subtotal, and the grand total comes last.
  claim is_chained(result) and left_open(result).is_empty()
  claim result.size > 0 and result[result.size - 1].rows is [:grand_total(_)]

  // After the last sale come its branch's total, its region's and the grand total.
  claim if sales.size > 0 { ends_with_totals(entries_in(result)) }

  var blocks = List<Block>(), subtotals = [Figures {}; levels], grand_total = Figures {}
  for at, sale in sales {
    invariant outlines(blocks, sales, at, open_before_sale(sales, at))
    invariant is_sum_of_group(grand_total, [], sales[..at])  // It sums the sales so far.
    invariant at == 0 or are_subtotals(subtotals, 0, sales[at - 1], sales[..at])
    invariant if 0 < at == sales.size { ends_by_closing(blocks, 0) }

    groups = groups_of(sale)
    open_before = if at > 0 { shared_depth(sale, sales[at - 1]) } else { 0 }
    open_after = if at + 1 < sales.size { shared_depth(sale, sales[at + 1]) } else { 0 }

    for depth in open_before..levels { subtotals[depth] = Figures {} }
    proof new_groups_start_at_zero(sales, at, open_before)
    prove are_subtotals(subtotals, 0, sale, sales[..at])
    for edit subtotal in subtotals { subtotal.add(sale) }
    grand_total.add(sale)
    proof closed_groups_are_complete(sales, at, open_after, subtotals)

    product_total = if open_after < levels { some(subtotals[product_depth]) } else { none }
    sale_block = Block {
      open_groups: groups[..open_before],
      has_gap: at > 0 and open_before < product_depth,
      rows: sale_rows(sale, open_before, product_total),
    }

    proof adds_sale(blocks, sale_block, sales, at, open_before, product_total)
    blocks.push(sale_block)

    for depth in reverse open_after..product_depth {
      invariant outlines(blocks, sales, at + 1, groups[..max(depth, open_after)])
      invariant ends_by_closing(blocks, depth)

      subtotal = Row.subtotal(groups[depth], subtotals[depth])
      total_block = Block { open_groups: groups[..depth + 1], rows: [subtotal] }
      proof adds_subtotal(blocks, total_block, sales, at, depth)
      blocks.push(total_block)
    }
  }

  last = Block { open_groups: [], has_gap: sales.size > 0, rows: [:grand_total(grand_total)] }
  proof adds_grand_total(blocks, last, sales)
  proof last_blocks_are_totals(blocks, last)
  blocks.push(last)
  blocks
}
