import ./samples { december, from_csv }

test "a sale goes through the old printer and comes back from the extractor" {
  sales = from_csv("Île,Leeds,Bolts,2026-12-09,A-2,-1200,-1234.05")
  report = Legacy.print_report(december, sales, 60)
  expect report.starts_with("SALES REPORT FOR 2026-12 ")
  expect report.contains(" -1,200       -1,234.05\n")
  expect Legacy.extract(report) == sales
}

test "the old printer loses a figure that doesn't fit its column" {
  report = Legacy.print_report(december, from_csv("N,B,P,2026-12-09,A,1,1000000000.00"), 60)
  expect Legacy.extract(report) fails Unreadable {
    reason: "page 1: expected a quantity and an amount",
  }
}
