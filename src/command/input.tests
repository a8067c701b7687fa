// What the command reads as sales, and what it refuses.
import server/scenarios { run_command }
import ../legacy { Legacy }
import ../main { north, padlocks, refund, refusal, south, with_tool }
import ../samples { december, from_csv, header }

const cut_short = "the last line has no line break, so the file may be cut short"

// A faulty file is refused in the same way whatever was asked for, and before any figure differs.
fn expect_refused(input: Str, message: Str) {
  options = each("", "--summary", "--region N", "--expect-sales 9 --expect-amount 9")
  with_tool(() => {
    expect run_command("--month 2026-12 {options}", input: input) == refusal(1, [message])
  })
}

test "input that's invalid or missing prints no report" with scenarios {
  with_tool(() => {
    expect run_command("--month 2026-11 sales.csv")
      == refusal(1, ["line 2: 2026-12-09 isn't in 2026-11"])
    expect run_command("--month 2026-12")
      == refusal(1, ["the first line has no column named region"])
    expect run_command("--month 2026-12", input: [0xff]) == refusal(1, ["the input isn't UTF-8"])
    expect run_command("--month 2026-12 x") == refusal(2, [`"x": no such file or folder`])
    expect run_command("--month 2026-12", input: header + north.replace("Leeds", ""))
      == refusal(1, ["branch: can't be blank or hold control characters, on line 2"])
  })
}

test "the whole file is checked first, for an excerpt or a summary too" with scenarios {
  options = "--month 2026-12 {each("--region North", "--region Nowhere", "--summary")}"
  with_tool(() => {
    expect run_command(options, input: header + north + south.replace("-12-", "-11-"))
      == refusal(1, ["line 3: 2026-11-09 isn't in 2026-12"])
    expect run_command("{options} --expect-sales 1 sales.csv")
      == refusal(1, ["sales: expected 1, but found 2"])
    expect run_command("{options} --expect-amount 1234.50 sales.csv")
      == refusal(1, ["amount: expected 1,234.50, but found 1,234.45"])
  })
}

test "a file that's cut in its last cell is refused, though both figures agree" with scenarios {
  input = "region,branch,product,date,invoice,amount,quantity\nN,L,B,2026-12-01,I1,1234.50,12"
  with_tool(() => {
    expect run_command("--month 2026-12 --expect-sales 1 --expect-amount 1234.50", input: input)
      == refusal(1, [cut_short])
  })
}

test "a cut amount, a cut region and a header with no line break are refused" with scenarios {
  input = each(
    header + north + refund + padlocks.trim_suffix("4\n"),
    "branch,product,date,invoice,quantity,amount,region\nL,B,2026-12-01,I1,1,1.00,Nor",
    header.trim(),
  )

  expect_refused(input, cut_short)
}

test "two stray quotes don't lose the sale between them" with scenarios {
  input = """
    region,branch,product,date,invoice,quantity,amount,note
    N,L,B,2026-12-01,I1,1,1.00,"
    N,L,B,2026-12-01,I2,1,2.00,"
    N,L,B,2026-12-01,I3,1,4.00,x

    """
  expect_refused(input, "a cell holds a line break, on line 2")
}

test "several columns may have only spaces for a name, and quoted cells are read" with scenarios {
  input = "{header.trim()}, , ,note\r\n"
    + "North,Leeds,\"Hinges, brass\",2026-12-02,INV-2,3,12.5, , ,\"6\"\" wide, \"\"rush\"\"\"\r\n"
    + "North,Leeds,Bolts,2026-12-01,INV-1,1200,12000, ,x,\r\n\r\n"
  stdout = """
    SALES REPORT FOR 2026-12                                          Page 1

    Region / Branch / Product / Sale                Quantity          Amount
    ------------------------------------------------------------------------
    Region: North
      Branch: Leeds
        Product: Bolts
          2026-12-01  INV-1                            1,200       12,000.00
        Total for Bolts                                1,200       12,000.00
        Product: Hinges, brass
          2026-12-02  INV-2                                3           12.50
        Total for Hinges, brass                            3           12.50
      Total for Leeds                                  1,203       12,012.50
    Total for North                                    1,203       12,012.50

    GRAND TOTAL                                        1,203       12,012.50
    ------------------------------------------------------------------------
    END OF REPORT

    """
  with_tool(() => {
    ran = run_command("--month 2026-12 --expect-sales 2 --expect-amount 12012.5", input: input)
    expect ran.exit_code == 0 and ran.stdout == stdout
  })
}

test "a space doesn't hide a column's repeated name" with scenarios {
  ending = each(",note, note\nN,L,B,2026-12-01,I1,1,1.00,a,b\n", ", amount\n")
  expect_refused(header.trim() + ending, "two columns have the same name, on line 1")
}

test "a no-break space after a name doesn't split its subtotal" with scenarios {
  input = header + north + north.replace("North", "North\u{a0}")
  with_tool(() => {
    expect run_command("--month 2026-12", input: input).stdout
      == Legacy.print_report(december, from_csv(north + north), 60)
  })
}

test "a name that's only a no-break space is blank" with scenarios {
  with_tool(() => {
    expect run_command("--month 2026-12", input: header + north.replace("Leeds", "\u{a0}"))
      == refusal(1, ["branch: can't be blank or hold control characters, on line 2"])
  })
}

test "an amount of 12.000 is refused, since it may mean twelve thousand" with scenarios {
  input = "{header}N,L,B,2026-12-01,I1,1,5.00\nN,L,B,2026-12-01,I2,1,12.000\n"
  expect_refused(input, "amount: must be a number with at most 2 decimal places, on line 3")
}
