// Chooses the sales of one region, or of one branch in it.
import ./alike { quoted }
import ./sales { Sale }

// The names as they were asked for, which needn't be ones that a sale could have.
pub data Selection { region: Text, branch: Text? = none }

pub data NoSales { messages: List<Text> }

pub fn choose(sales: [Sale], selection: Selection) -> List<Sale> {
  Selection { region, branch } = selection
  chosen = sales.filter(sale => sale.region == region and (branch is none or branch == sale.branch))
  if chosen.is_empty() { fail no_sales(sales, selection) }
  chosen
}

fn no_sales(sales: [Sale], selection: Selection) -> NoSales {
  Selection { region, branch } = selection
  var regions = Set<Text>(), branches = Set<Text>()
  for sale in sales {
    regions.add(sale.region)
    if sale.region == region { branches.add(sale.branch) }
  }

  region_hints = alike.hints(:region, region, regions)
  if branch is some(name) and regions.has(region) {
    hints = region_hints + alike.hints(:branch, name, branches)
    return NoSales { messages: ["no sales for branch {quoted(name)}"] + hints }
  }

  NoSales { messages: ["no sales for region {quoted(region)}"] + region_hints }
}
