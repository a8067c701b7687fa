// The month's report.
import server/scenarios { CommandResult, run_command }
import ../legacy { Legacy }
import ../main { north, norwich, south, with_tool }
import ../samples { december, from_csv, header }

test "a report that fits is the old printer's" with scenarios {
  with_tool(() => {
    expect run_command("--month 2026-12 --page-length 12 sales.csv") == CommandResult {
      stdout: Legacy.print_report(december, from_csv(north + south), 12),
      stderr: "pages: 5; sales: 2, all recovered by the extractor\n"
        + "the report is identical to the old printer's\n",
    }
  })
}

test "the grand total gets a page to itself if the page before is full" with scenarios {
  stdout = """
    SALES REPORT FOR 2026-12                                          Page 1

    Region / Branch / Product / Sale                Quantity          Amount
    ------------------------------------------------------------------------
    Region: East
      Branch: Norwich
        Product: Bolts
          2026-12-01  INV-1                                1           10.25
          2026-12-02  INV-2                                2           20.25
        Total for Bolts                                    3           30.50
      Total for Norwich                                    3           30.50
    Total for East                                         3           30.50
    ------------------------------------------------------------------------
    Carried forward                                        3           30.50
    \u{c}SALES REPORT FOR 2026-12                                          Page 2

    Region / Branch / Product / Sale                Quantity          Amount
    ------------------------------------------------------------------------
    Brought forward                                        3           30.50
    GRAND TOTAL                                            3           30.50
    ------------------------------------------------------------------------
    END OF REPORT

    """
  with_tool(() => {
    ran = run_command("--month 2026-12 --page-length 14", input: header + norwich(2))
    expect ran.exit_code == 0 and ran.stdout == stdout
  })
}

test "a total that doesn't fit is printed in full, with a notice" with scenarios {
  input = header + north + south.replace("-0.05", "999999999.99")
  with_tool(() => {
    ran = run_command("--month 2026-12", input: input)
    expect ran.exit_code == 0 and ran.stdout.contains(" 1,199  1,000,001,234.49\n")
    expect ran.stderr == """
      pages: 1; sales: 2, all recovered by the extractor
      figures too wide for the old printer: 1
      the pages were widened to 74 characters, and otherwise match

      """
  })
}

test "an amount that's only too wide where it's carried forward widens every page" with scenarios {
  rows = """
    North,Leeds,Bolts,2026-12-01,CRN-1,-1,-60000000
    North,Leeds,Bolts,2026-12-02,CRN-2,-1,-60000000
    North,Leeds,Bolts,2026-12-03,INV-1,1,60000000

    """
  stdout = """
    SALES REPORT FOR 2026-12                                           Page 1

    Region / Branch / Product / Sale                Quantity           Amount
    -------------------------------------------------------------------------
    Region: North
      Branch: Leeds
        Product: Bolts
          2026-12-01  CRN-1                               -1   -60,000,000.00
          2026-12-02  CRN-2                               -1   -60,000,000.00
    -------------------------------------------------------------------------
    Carried forward                                       -2  -120,000,000.00
    \u{c}SALES REPORT FOR 2026-12                                           Page 2

    Region / Branch / Product / Sale                Quantity           Amount
    -------------------------------------------------------------------------
    Brought forward                                       -2  -120,000,000.00
    Region (continued): North
      Branch (continued): Leeds
        Product (continued): Bolts
          2026-12-03  INV-1                                1    60,000,000.00
        Total for Bolts                                   -1   -60,000,000.00
    -------------------------------------------------------------------------
    Carried forward                                       -1   -60,000,000.00
    \u{c}SALES REPORT FOR 2026-12                                           Page 3

    Region / Branch / Product / Sale                Quantity           Amount
    -------------------------------------------------------------------------
    Brought forward                                       -1   -60,000,000.00
    Region (continued): North
      Branch (continued): Leeds
      Total for Leeds                                     -1   -60,000,000.00
    Total for North                                       -1   -60,000,000.00
    -------------------------------------------------------------------------
    Carried forward                                       -1   -60,000,000.00
    \u{c}SALES REPORT FOR 2026-12                                           Page 4

    Region / Branch / Product / Sale                Quantity           Amount
    -------------------------------------------------------------------------
    Brought forward                                       -1   -60,000,000.00
    GRAND TOTAL                                           -1   -60,000,000.00
    -------------------------------------------------------------------------
    END OF REPORT

    """
  with_tool(() => {
    ran = run_command("--month 2026-12 --page-length 12", input: header + rows)
    expect ran.exit_code == 0 and ran.stdout == stdout
    expect ran.stderr.contains("widened")
  })
}

test "products are ordered by code point, and their sales by date and then as in the file"
    with scenarios {
  rows = """
    North,Leeds,anchors,2026-12-01,INV-1,1,1.00
    North,Leeds,Zips,2026-12-09,INV-9,2,2.00
    North,Leeds,Zips,2026-12-09,INV-3,4,4.00
    North,Leeds,Zips,2026-12-02,CRN-1,-8,-8.05

    """
  stdout = """
    SALES REPORT FOR 2026-12                                          Page 1

    Region / Branch / Product / Sale                Quantity          Amount
    ------------------------------------------------------------------------
    Region: North
      Branch: Leeds
        Product: Zips
          2026-12-02  CRN-1                               -8           -8.05
          2026-12-09  INV-9                                2            2.00
    ------------------------------------------------------------------------
    Carried forward                                       -6           -6.05
    \u{c}SALES REPORT FOR 2026-12                                          Page 2

    Region / Branch / Product / Sale                Quantity          Amount
    ------------------------------------------------------------------------
    Brought forward                                       -6           -6.05
    Region (continued): North
      Branch (continued): Leeds
        Product (continued): Zips
          2026-12-09  INV-3                                4            4.00
        Total for Zips                                    -2           -2.05
    ------------------------------------------------------------------------
    Carried forward                                       -2           -2.05
    \u{c}SALES REPORT FOR 2026-12                                          Page 3

    Region / Branch / Product / Sale                Quantity          Amount
    ------------------------------------------------------------------------
    Brought forward                                       -2           -2.05
    Region (continued): North
      Branch (continued): Leeds
        Product: anchors
          2026-12-01  INV-1                                1            1.00
        Total for anchors                                  1            1.00
    ------------------------------------------------------------------------
    Carried forward                                       -1           -1.05
    \u{c}SALES REPORT FOR 2026-12                                          Page 4

    Region / Branch / Product / Sale                Quantity          Amount
    ------------------------------------------------------------------------
    Brought forward                                       -1           -1.05
    Region (continued): North
      Branch (continued): Leeds
      Total for Leeds                                     -1           -1.05
    Total for North                                       -1           -1.05
    ------------------------------------------------------------------------
    Carried forward                                       -1           -1.05
    \u{c}SALES REPORT FOR 2026-12                                          Page 5

    Region / Branch / Product / Sale                Quantity          Amount
    ------------------------------------------------------------------------
    Brought forward                                       -1           -1.05
    GRAND TOTAL                                           -1           -1.05
    ------------------------------------------------------------------------
    END OF REPORT

    """
  with_tool(() => {
    ran = run_command("--month 2026-12 --page-length 12", input: header + rows)
    expect ran.exit_code == 0 and ran.stdout == stdout
    expect ran.stderr.contains("identical")
  })
}

test "a subtotal's label is cut, and a long invoice pushes its figures along" with scenarios {
  rows = """
    North,Leeds,Écrous hexagonaux en acier inoxydable M12,2026-12-01,INV-2026-12-LEEDS-000000001,1,1.00
    North,Leeds,Écrous hexagonaux en acier inoxydable M12,2026-12-02,INV-2026-12-LEEDS-0000000002,2,2.00

    """
  stdout = """
    SALES REPORT FOR 2026-12                                          Page 1

    Region / Branch / Product / Sale                Quantity          Amount
    ------------------------------------------------------------------------
    Region: North
      Branch: Leeds
        Product: Écrous hexagonaux en acier inoxydable M12
          2026-12-01  INV-2026-12-LEEDS-000000001          1            1.00
          2026-12-02  INV-2026-12-LEEDS-0000000002          2            2.00
        Total for Écrous hexagonaux en acier inox          3            3.00
      Total for Leeds                                      3            3.00
    Total for North                                        3            3.00

    GRAND TOTAL                                            3            3.00
    ------------------------------------------------------------------------
    END OF REPORT

    """
  with_tool(() => {
    ran = run_command("--month 2026-12", input: header + rows)
    expect ran.exit_code == 0 and ran.stdout == stdout
    expect ran.stderr.contains("identical")
  })
}
