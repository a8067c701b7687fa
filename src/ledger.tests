import ./samples { from_csv }

fn given(amount: Money) -> List<WrittenAmount> { [WrittenAmount { amount }] }

test "each figure that differs is named, and written as in the report" {
  sales = from_csv("N,B,P,2026-12-01,A,1,-1.50\n".repeat(1000))
  count = "sales: expected 20,000, but found 1,000"
  amount = "amount: expected 9,238,468.90, but found -1,500.00"
  expect differences(sales, [1000], given(-1500)).is_empty()
  expect differences(sales, [20_000], given(-1500)) == [count]
  expect differences(sales, [1000], given(9_238_468.9)) == [amount]
  expect differences(sales, [20_000], given(9_238_468.9)) == [count, amount]
}

test "a total that's too large for an amount doesn't wrap around to agree" {
  sales = from_csv("N,B,P,2026-12-01,A,1,92233720368547758.07\n".repeat(2))
  expect differences(sales, [], given(-0.02))
    == ["amount: expected -0.02, but found 184,467,440,737,095,516.14"]
}
