// Chooses the sales of one region, or of one branch in it.
part proofs/excerpt

import ./alike { quoted }
import ./meaning {
  Entry, all_right, ends_with_totals, has_sales, is_right, is_subtotal, is_sum_of_group, is_under,
  sales_in, total_count, totals_each_once,
}
import ./outline { Group, Level }
import ./paging { Page, entries_on, last_row }
import ./sales { Sale }

// The names as they were asked for, which needn't be ones that a sale could have.
pub data Selection { region: Text, branch: Text? = none }

pub fn Selection.level(self) -> Level {
  if @branch is none { :region } else { :branch }
}

pub data NoSales { messages: List<Text> }

pub spec fn is_asked_for(sale: Sale, selection: Selection) -> Bool {
  sale.region == selection.region and if selection.branch is some(name) { sale.branch == name }
}

// Whether these are the groups that were asked for, and none within them.
spec fn are_asked_for(groups: [Group], selection: Selection) -> Bool {
  if selection.branch is some(name) {
    groups.size == 2 and groups[0].name == selection.region and groups[1].name == name
  } else {
    groups.size == 1 and groups[0].name == selection.region
  }
}

// Whether the pages are a true excerpt of the whole month's sales.
pub spec fn is_excerpt(pages: [Page], all_sales: [Sale], selection: Selection) -> Bool {
  entries = entries_on(pages)
  last = entries.last() else return false

  // It has each of its own sales and no other, and its last row is the total that was asked for.
  is_permutation(sales_in(entries), all_sales.filter(sale => is_asked_for(sale, selection)))
    and last_row(pages) == last.row
    and last.row is :subtotal(_, _)
    and are_asked_for(last.under, selection)
    // No total on it misleads. Each sums all of its group's sales in the month, as the report's do.
    and all_right(entries, all_sales)
}

pub fn choose(sales: [Sale], selection: Selection) -> List<Sale> {
  claim if succeeds {
    result == sales.filter(sale => is_asked_for(sale, selection))
  }

  claim succeeds == any sale in sales { is_asked_for(sale, selection) }

  // A manager never sees another's sales, and never misses one of their own, even a repeated one.
  claim if succeeds {
    every sale: Sale {
      is_own = is_asked_for(sale, selection)
      result.count_of(sale) == if is_own { sales.count_of(sale) } else { 0 }
    }
  }

  Selection { region, branch } = selection
  chosen = sales.filter(sale => sale.region == region and (branch is none or branch == sale.branch))
  if chosen.is_empty() { fail no_sales(sales, selection) }
  chosen
}

fn no_sales(sales: [Sale], selection: Selection) -> NoSales {
  Selection { region, branch } = selection
  var regions = Set<Text>(), branches = Set<Text>()
  for sale in sales {
    regions.add(sale.region)
    if sale.region == region { branches.add(sale.branch) }
  }

  region_hints = alike.hints(:region, region, regions)
  if branch is some(name) and regions.has(region) {
    hints = region_hints + alike.hints(:branch, name, branches)
    return NoSales { messages: ["no sales for branch {quoted(name)}"] + hints }
  }

  NoSales { messages: ["no sales for region {quoted(region)}"] + region_hints }
}
