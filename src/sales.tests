import ./samples { Sample, december, from_csv }

test "columns are found by name, and cells are trimmed" {
  text = """
    amount, quantity,note,invoice,date,product,branch,region
    -0.05,-1,refund,A-1 ,2026-12-31,"Bolts, 6 mm", Leeds,North
    """
  expected = Sale {
    region: "North",
    branch: "Leeds",
    product: "Bolts, 6 mm",
    date: december.last_day(),
    invoice: "A-1",
    quantity: -1,
    amount: -0.05,
  }

  expect parse(text, december) == [expected]
}

fn csv_row(sale: Sale) -> Text {
  names = [sale.region, sale.branch, sale.product].map(name => quoted(name)).join(",")
  "{names},{sale.date},{quoted(sale.invoice)},{sale.quantity},{sale.amount.text()}\n"
}

fn quoted(name: Str) -> Text { "\"{name.replace("\"", "\"\"")}\"" }

// Every later proof and check starts from what was read, so none would miss a sale that's lost
// here.
test "each row is read as one sale, even if it repeats" (drawn: List<Sample>, odd: Sale) {
  written = samples.of_any_size(drawn) + [Sale { ..odd, date: december.last_day() }]
  expect from_csv(written.map(sale => csv_row(sale)).join("")) == written
}

test "a row that could be misread is refused" {
  row = each("N,B,P,2026-12-01,A,1,1,234.50", "N,B,P,2026-12-01,A,1", "N,B,P,2026-12-01,\"A,1,1")
  expect from_csv("{row}\nN,B,P,2026-12-01,B,1,1\n") fails csv.ParseError { line: 2, .. }
}

test "a name that would break the layout is refused" {
  name = each("", " ", "a\nb", "a\u{c}b", "a\tb", "a\u{85}b", "a\u{2028}b")
  expect from_csv("N,\"{name}\",P,2026-12-01,A,1,1") fails csv.RecordError { column: "branch", .. }
}

test "an amount is never rounded" {
  amount = each("1.005", "92233720368547758.08", "", "ten")
  expect from_csv("N,B,P,2026-12-01,A,1,{amount}") fails csv.RecordError { column: "amount", .. }
}

test "a sale from another month is refused" {
  date = each("2026-11-30", "2027-01-01", "2025-12-15")
  expect from_csv("N,B,P,{date},A,1,1") fails WrongMonth { line: 2, .. }
}

test "sales are ordered by group and date, and ties keep the file's order" {
  sales = from_csv("""
    É,A,A,2026-12-01,last,1,1
    n,A,A,2026-12-01,sixth,1,1
    N,B,A,2026-12-01,fifth,1,1
    N,A,B,2026-12-01,fourth,1,1
    N,A,A,2026-12-10,two,1,1
    N,A,A,2026-12-10,three,1,1
    N,A,A,2026-12-09,first,1,1
    """)
  expect in_report_order(sales).map(sale => sale.invoice).join(" ")
    == "first two three fourth fifth sixth last"
}

test "a month may have no sales, but its file needs a header" {
  expect from_csv("").is_empty()
  expect parse("", december) fails MissingColumn { name: "region" }
  expect parse("region,branch\n", december) fails MissingColumn { name: "product" }
}
