import ./paging { PageLength }
import ./report
import ./samples { december, from_csv }

fn sketch(rows: Str, page_length: PageLength) -> List<Text> {
  totals(report.write(december, from_csv(rows), page_length).pages).map(total => {
    path = total.groups.map(group => group.name).join("/")
    "{path} {total.first_page}-{total.last_page} {total.figures.quantity} {total.figures.cents}"
  })
}

test "a group runs from its first heading to its subtotal, even if that starts a page" {
  // The pages hold: two sales; the third; the branch's and region's totals; the grand total.
  expect sketch("N,B,P,2026-12-01,A,1,0.50\n".repeat(3), 12)
    == ["N/B 1-3 3 150", "N 1-3 3 150", " 1-4 3 150"]
}

test "groups of the same name each have their own pages and figures" {
  rows = "A,A,A,2026-12-01,A,1,1\nB,A,A,2026-12-01,A,2,-2\nB,B,A,2026-12-01,A,4,4\n"
  expect sketch(rows, 13) == [
    "A/A 1-1 1 100", "A 1-1 1 100", "B/A 2-2 2 -200", "B/B 3-3 4 400", "B 2-4 6 200", " 1-4 7 300",
  ]
}

test "a month with no sales has just a grand total" { expect sketch("", 12) == [" 1-1 0 0"] }
