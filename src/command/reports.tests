// The month's report.
import server/scenarios { CommandResult, run_command }
import ../legacy { Legacy }
import ../main { north, norwich, south, with_tool }
import ../samples { december, from_csv, header }

test "a report that fits is the old printer's" with scenarios {
  with_tool(() => {
    expect run_command("--month 2026-12 --page-length 12 sales.csv") == CommandResult {
      stdout: Legacy.print_report(december, from_csv(north + south), 12),
      stderr: "pages: 5; sales: 2, all recovered by the extractor\n"
        + "the report is identical to the old printer's\n",
    }
  })
}

test "the grand total gets a page to itself if the page before is full" with scenarios {
  stdout = """
    SALES REPORT FOR 2026-12                                          Page 1

    Region / Branch / Product / Sale                Quantity          Amount
    ------------------------------------------------------------------------
    Region: East
      Branch: Norwich
        Product: Bolts
          2026-12-01  INV-1                                1           10.25
          2026-12-02  INV-2                                2           20.25
        Total for Bolts                                    3           30.50
      Total for Norwich                                    3           30.50
    Total for East                                         3           30.50
    ------------------------------------------------------------------------
    Carried forward                                        3           30.50
    \u{c}SALES REPORT FOR 2026-12                                          Page 2

    Region / Branch / Product / Sale                Quantity          Amount
    ------------------------------------------------------------------------
    Brought forward                                        3           30.50
    GRAND TOTAL                                            3           30.50
    ------------------------------------------------------------------------
    END OF REPORT

    """
  with_tool(() => {
    ran = run_command("--month 2026-12 --page-length 14", input: header + norwich(2))
    expect ran.exit_code == 0 and ran.stdout == stdout
  })
}

test "a total that doesn't fit is printed in full, with a notice" with scenarios {
  input = header + north + south.replace("-0.05", "999999999.99")
  with_tool(() => {
    ran = run_command("--month 2026-12", input: input)
    expect ran.exit_code == 0 and ran.stdout.contains(" 1,199  1,000,001,234.49\n")
    expect ran.stderr == """
      pages: 1; sales: 2, all recovered by the extractor
      figures too wide for the old printer: 1
      the pages were widened to 74 characters, and otherwise match

      """
  })
}
