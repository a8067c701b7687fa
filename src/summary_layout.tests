import ./outline { Group }
import ./sales { Name }
import ./samples { december }

fn branch_total(name: Name, first_page: Int = 1, last_page: Int = 1, cents: i128 = 100) -> Total {
  groups = [Group { level: :region, name: "N" }, Group { level: :branch, name }]
  Total { groups, first_page, last_page, figures: Figures { quantity: 1, cents } }
}

fn lines_of(totals: [Total]) -> List<Text> {
  pages = summary_paging.paginate(totals, 12)
  frame.render(:summary, december, pages, SummaryLayout.fitting(pages))
    .lines()
    .map(line => copy line)
}

test "the pages column widens only for an entry that doesn't fit" {
  expect lines_of([branch_total("B", 10_000, 99_999)])[5]
    == "  B                               10000-99999          1            1.00"
  expect lines_of([branch_total("B", 99_999, 100_000)]) == [
    "SALES SUMMARY FOR 2026-12                                          Page 1",
    "",
    "Region / Branch                          Pages   Quantity          Amount",
    "-".repeat(73),
    "Region: N",
    "  B                               99999-100000          1            1.00",
    "-".repeat(73),
    "END OF SUMMARY",
  ]
}

test "a running total widens its column only if a page break prints it" {
  (up, down) = (branch_total("B", cents: 600_000_000_00), branch_total("B", cents: -60_000_000_00))
  rest = List.filled(4, down)
  expect lines_of([up, up] + rest)[11]
    == "Carried forward                                        5  1,020,000,000.00"
  expect lines_of([up, up, down, down, branch_total("B", cents: -99_000_000_00)])[3].size == 72
}

test "a total's label is cut by code points, and a branch's name isn't cut" {
  name = "é".repeat(31)
  region = Total { ..branch_total("B"), groups: [Group { level: :region, name }] }
  expect total_label(region) == "Total for " + "é".repeat(22)
  expect lines_of([branch_total(name)])[5..7]
    == ["  {name}", "                                            1          1            1.00"]
}
