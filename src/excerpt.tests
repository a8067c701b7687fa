import ./report
import ./samples { Sample, ShortPage, december, from_csv }

// Each invoice is the row's position.
fn all_sales() -> List<Sale> {
  groups = [
    "North,Newport",
    "South,Newport",
    "South,NEWPORT",
    "South,Bath",
    "South,Newport",
    "SOUTH,Newport",
    "SOUTH,Hove",
    "South,New\u{a0}port",
    "South East,Bath",
  ]
  var rows = ""
  for at, group in groups { rows.add("{group},P,2026-12-01,{at},1,1\n") }
  from_csv(rows)
}

fn invoices(region: Str, branch: Text? = none) -> Text {
  choose(all_sales(), Selection { region, branch }).map(sale => sale.invoice).join(" ")
}

fn refusal(region: Str, branch: Text? = none) -> List<Text> {
  _ = invoices(region, branch) catch NoSales(e) { return e.messages }
  []
}

test "only the very same names are chosen" {
  expect invoices("South") == "1 2 3 4 7"
  expect invoices("South", "Newport") == "1 4"
  expect invoices("North", "Newport") == "0"
}

test "a missing region is reported with each that looks like it, and no branch" {
  expect refusal("south", each(none, "Newport", "newport")) == [
    `no sales for region "south"`,
    `region "SOUTH" looks like "south"`,
    `region "South" looks like "south"`,
  ]
  expect refusal("West") == [`no sales for region "West"`]
  expect choose([], Selection { region: "West" }) fails NoSales { .. }
}

test "a missing branch is reported with the look-alikes in its own region" {
  expect refusal("North", "Bath") == [`no sales for branch "Bath"`]
  expect refusal("South", "newport") == [
    `no sales for branch "newport"`,
    `region "SOUTH" looks like "South"`,
    `branch "NEWPORT" looks like "newport"`,
    `branch "Newport" looks like "newport"`,
    `branch "New\u{a0}port" looks like "newport"`,
  ]
  expect refusal("South", "hove")
    == [`no sales for branch "hove"`, `region "SOUTH" looks like "South"`]
}

test "a name that no sale could have matches nothing" {
  expect refusal("") == [`no sales for region ""`]
  expect refusal("North", "") == [`no sales for branch ""`]
  expect refusal("North\n")
    == [`no sales for region "North\u{a}"`, `region "North" looks like "North\u{a}"`]
}

// The lines of a text that start this way, with single spaces, since the widths may differ.
fn lines_starting(text: Str, start: Str) -> List<Text> {
  text.lines().filter(line => line.starts_with(start)).map(line => line.words().list().join(" "))
}

test "an excerpt has its own sales, and ends at a total that the month's report shows" (
  asked: Sample,
  others: List<Sample>,
  page_length: ShortPage,
) {
  sales = samples.of_any_size([asked] + others)
  selection = Selection { region: asked.region.text, branch: each(none, asked.branch.text) }
  chosen = choose(sales, selection)
  text = report.write(december, chosen, page_length).as_excerpt(selection.level())

  // In the month's report, the total is the first of its level below the group's heading.
  whole = report.write(december, sales, Int.max_value()).text
  var below = whole.cut_text("\nRegion: {selection.region}\n").1 else panic("it has the region")
  var label = "Total for "
  if selection.branch is some(name) {
    below = below.cut_text("  Branch: {name}\n").1 else panic("it has the branch")
    label = "  Total for "
  }

  lines = text.lines()
  expect lines_starting(lines[lines.size - 3], label) == lines_starting(below, label)[..1]
  expect lines_starting(text, "Total for ").size == Int(selection.branch is none)
  expect lines_starting(text, "GRAND TOTAL").is_empty()
  expect lines_starting(text, "      2026-12-").size == chosen.size
}
