import ./samples { from_csv }

// Shows each block on a line, with its open groups in brackets.
fn sketch(csv_rows: Str) -> Text {
  blocks(from_csv(csv_rows))
    .map(block => {
      open = block.open_groups.map(group => group.name).join(" ")
      rows = block.rows.map(row => sketch_row(row)).join(" ")
      "{if block.has_gap { "\n" } else { "" }}[{open}] {rows}"
    })
    .join("\n")
}

fn sketch_row(row: Row) -> Text {
  match row {
    :heading(group) => "{group.name}:"
    :sale(sale) => "{sale.invoice}"
    :subtotal(group, sum) => "{group.name}={sum.quantity}/{sum.cents}"
    :grand_total(sum) => "all={sum.quantity}/{sum.cents}"
    :repeated_heading(_) | :gap => panic("only a page has these")
  }
}

test "subtotals nest, and a name starts a new group under a new parent" {
  rows = """
    North,Mall,Bolts,2026-12-01,a,1,0.10
    North,Mall,Bolts,2026-12-01,b,2,0.20
    North,Mall,Nuts,2026-12-01,c,4,0.40
    North,Quay,Nuts,2026-12-01,d,8,0.80
    South,Quay,Nuts,2026-12-01,e,-16,-1.60
    """
  expect sketch(rows) == """
    [] North: Mall: Bolts: a
    [North Mall Bolts] b Bolts=3/30
    [North Mall] Nuts: c Nuts=4/40
    [North Mall] Mall=7/70

    [North] Quay: Nuts: d Nuts=8/80
    [North Quay] Quay=8/80
    [North] North=15/150

    [] South: Quay: Nuts: e Nuts=-16/-160
    [South Quay] Quay=-16/-160
    [South] South=-16/-160

    [] all=-1/-10
    """
}

test "a month with no sales has just a grand total" { expect sketch("") == "[] all=0/0" }

test "a total may be larger than any one amount can be" {
  row = "N,B,P,2026-12-01,a,9223372036854775807,-92233720368547758.07\n"
  expect sketch(row.repeat(2)).ends_with("all=18446744073709551614/-18446744073709551614")
}
