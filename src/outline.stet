// The report's headings, sales and nested subtotals, before they're divided into pages.
import ./sales { Sale }

pub table Level | title: Str {
  region        | "Region"
  branch        | "Branch"
  product       | "Product"
}

const levels = 3
const product_depth = levels - 1

type Depth = Int where 0 <= it <= levels

pub data Group { level: Level, name: Text }

// These are wide enough that no list of sales can overflow them.
pub data Figures { quantity: i128 = 0, cents: i128 = 0 }

pub fn Figures.of_sale(sale: Sale) -> Figures {
  Figures { quantity: sale.quantity, cents: sale.amount.units }
}

pub fn Figures.add(edit self, sale: Sale) {
  @quantity += sale.quantity
  @cents += sale.amount.units
}

// One printed line of a page's body.
pub type Row =
  | heading(Group)
  | sale(Sale)
  | subtotal(Group, Figures)
  | grand_total(Figures)
  | repeated_heading(Group)
  | gap

pub spec fn has_figures(row: Row) -> Bool { row is :sale(_) | :subtotal(_, _) | :grand_total(_) }

// Rows that a page break never separates.
pub type Block {
  pub readonly open_groups: List<Group>,  // Their headings are repeated if the block starts a page.
  pub readonly has_gap: Bool = false,     // A blank line goes above it, unless it starts a page.
  pub readonly rows: List<Row>,
}
  claim @rows.size > 0 and has_figures(@rows[@rows.size - 1])
  claim @open_groups.size + @rows.size <= max_block_lines

// A heading for each level, a sale and its product's subtotal.
pub const max_block_lines = levels + 2

fn groups_of(sale: Sale) -> [Group; levels] {
  [
    Group { level: :region, name: sale.region },
    Group { level: :branch, name: sale.branch },
    Group { level: :product, name: sale.product },
  ]
}

// How many groups, counted from the region inward, hold both sales.
fn shared_depth(sale: Sale, other: Sale) -> Depth {
  if sale.region != other.region { return 0 }
  if sale.branch != other.branch { return 1 }
  if sale.product != other.product { return 2 }
  levels
}

// Takes the sales in report order.
pub fn blocks(sales: [Sale]) -> List<Block> {
  var blocks = List<Block>(), subtotals = [Figures {}; levels], grand_total = Figures {}
  for at, sale in sales {
    groups = groups_of(sale)
    open_before = if at > 0 { shared_depth(sale, sales[at - 1]) } else { 0 }
    open_after = if at + 1 < sales.size { shared_depth(sale, sales[at + 1]) } else { 0 }

    for depth in open_before..levels { subtotals[depth] = Figures {} }
    for edit subtotal in subtotals { subtotal.add(sale) }
    grand_total.add(sale)

    var rows = groups[open_before..].map(group => Row.heading(group))
    rows.push(:sale(sale))
    if open_after < levels {
      rows.push(:subtotal(groups[product_depth], subtotals[product_depth]))
    }

    follows_a_branch = at > 0 and open_before < product_depth
    blocks.push(Block { open_groups: groups[..open_before], has_gap: follows_a_branch, rows })

    for depth in reverse open_after..product_depth {
      subtotal = Row.subtotal(groups[depth], subtotals[depth])
      blocks.push(Block { open_groups: groups[..depth + 1], rows: [subtotal] })
    }
  }

  blocks.push(Block { open_groups: [], has_gap: sales.size > 0, rows: [:grand_total(grand_total)] })
  blocks
}
