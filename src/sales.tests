import ./samples { from_csv }

test "sales are ordered by group and date, and ties keep the file's order" {
  sales = from_csv("""
    É,A,A,2026-12-01,last,1,1
    n,A,A,2026-12-01,sixth,1,1
    N,B,A,2026-12-01,fifth,1,1
    N,A,B,2026-12-01,fourth,1,1
    N,A,A,2026-12-10,two,1,1
    N,A,A,2026-12-10,three,1,1
    N,A,A,2026-12-09,first,1,1
    """)
  expect in_report_order(sales).map(sale => sale.invoice).join(" ")
    == "first two three fourth fifth sixth last"
}
