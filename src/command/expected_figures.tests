// --expect-sales and --expect-amount.
import server/scenarios { run_command }
import ../legacy { Legacy }
import ../main { north, padlocks, refund, refusal, with_tool }
import ../samples { december, from_csv, header }

test "expected figures that agree change nothing" with scenarios {
  nuts = "North,Leeds,Nuts,2026-12-02,INV-1,1,5.00\n"
  (rows, count, amount) = each(
    (north + refund + padlocks, 3, "1327.00"),
    (nuts + nuts + "\nNorth,Leeds,Nuts,2026-12-03,CRN-1,-4,-20.50\n", 3, "-10.5"),
    ("", 0, "0"),
  )

  with_tool(() => {
    plain = run_command("--month 2026-12", input: header + rows)
    expect plain.exit_code == 0
      and plain.stdout == Legacy.print_report(december, from_csv(rows), 60)
    (by_count, by_amount) = ("--expect-sales {count}", "--expect-amount {amount}")
    for options in [by_count, by_amount, "{by_count} {by_amount}"] {
      expect run_command("--month 2026-12 {options}", input: header + rows) == plain
    }
  })
}

test "a short export prints no report" with scenarios {
  both = "--month 2026-12 --expect-sales 3 --expect-amount 1327.00"
  with_tool(() => {
    expect run_command("--month 2026-12 --expect-sales 3", input: header + north + refund)
      == refusal(1, ["sales: expected 3, but found 2"])
    expect run_command(both, input: header + north + refund + padlocks.replace("4\n", "\n"))
      == refusal(1, ["amount: expected 1,327.00, but found 1,326.96"])
    expect run_command(both, input: header + north + refund) == refusal(1, [
      "sales: expected 3, but found 2",
      "amount: expected 1,327.00, but found 1,183.06",
    ])
  })
}

test "every figure that's given has to agree exactly" with scenarios {
  (options, message) = each(
    ("--expect-sales 0", "sales: expected 0, but found 2"),
    ("--expect-amount 1234.44", "amount: expected 1,234.44, but found 1,234.45"),
    ("--expect-amount 1234.46", "amount: expected 1,234.46, but found 1,234.45"),
    ("--expect-amount -1234.45", "amount: expected -1,234.45, but found 1,234.45"),
    ("--expect-sales 2 --expect-amount 1234.46", "amount: expected 1,234.46, but found 1,234.45"),
    ("--expect-sales 3 --expect-sales 2", "sales: expected 3, but found 2"),
    ("--expect-amount 0 --expect-amount 1234.45", "amount: expected 0.00, but found 1,234.45"),
  )

  with_tool(() => {
    expect run_command("--month 2026-12 {options} sales.csv") == refusal(1, [message])
  })
}

test "an invalid row is reported in place of a figure that differs" with scenarios {
  with_tool(() => {
    expect run_command("--month 2026-11 --expect-sales 9 --expect-amount 9 sales.csv")
      == refusal(1, ["line 2: 2026-12-09 isn't in 2026-11"])
  })
}

test "an expected amount may be written in any way that a sale's may" with scenarios {
  amounts = "12.5 +12.5 12.50 -.5 5. 007 -0 1E-2 92233720368547758.07 -92233720368547758.08"
  with_tool(() => {
    for amount in amounts.words() {
      input = "{header}N,B,P,2026-12-01,A,1,{amount}\n"
      expect run_command("--month 2026-12 --expect-amount {amount}", input: input).exit_code == 0
    }
  })
}

test "an expected figure that isn't a count or an amount is a wrong option" with scenarios {
  (option, values) = each(
    ("--expect-sales", "|-1|2.0|1,000|two"),
    (
      "--expect-amount",
      "|1327.001|12.500|1,234.45|1e3|ten|92233720368547758.08|-92233720368547758.09",
    ),
  )

  with_tool(() => {
    for value in values.split('|') {
      ran = run_command("--month 2026-12 {option}={value} sales.csv")
      expect ran.exit_code == 2 and ran.stdout == "" and ran.stderr.contains(option)
    }
  })
}

test "an expected amount of 1.000 is a wrong option" with scenarios {
  input = "{header}N,L,B,2026-12-01,I1,1,1.00\n"
  with_tool(() => {
    ran = run_command("--month 2026-12 --expect-amount 1.000", input: input)
    expect ran.exit_code == 2 and ran.stdout == "" and ran.stderr.contains("--expect-amount")
  })
}
