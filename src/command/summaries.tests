// --summary.
import server/scenarios { CommandResult, run_command, write_file }
import ../main { nine_sales, with_tool }
import ../samples { header }

test "a summary gives each region's and branch's total, and its pages in the report"
    with scenarios {
  stdout = """
    SALES SUMMARY FOR 2026-12                                         Page 1

    Region / Branch                         Pages   Quantity          Amount
    ------------------------------------------------------------------------
    Region: North
      Leeds                                     1      1,950        1,247.86
      York                                    1-2      6,250          531.25
    Total for North                           1-2      8,200        1,779.11

    Region: South
      Brighton                                2-3         58          557.34
    Total for South                           2-3         58          557.34

    GRAND TOTAL                               1-3      8,258        2,336.45
    ------------------------------------------------------------------------
    END OF SUMMARY

    """
  with_tool(() => {
    write_file("nine.csv", header + nine_sales)
    expect run_command("--month 2026-12 --page-length 22 --summary nine.csv") == CommandResult {
      stdout,
      stderr: "summary pages: 1\npages: 3; sales: 9, all recovered by the extractor\n"
        + "the report is identical to the old printer's\n",
    }
  })
}

test "a summary of several pages carries its branches forward, and has room for long names"
    with scenarios {
  rows = """
    North,Bradford,Bolts,2026-12-01,INV-1,10,100.00
    North,Durham,Bolts,2026-12-02,INV-2,20,200.00
    North,Hull,Bolts,2026-12-03,INV-3,30,300.00
    North,Leeds,Bolts,2026-12-04,INV-4,40,400.00
    North,York,Bolts,2026-12-05,CRN-1,-5,-50.25
    South East England and the Islands,Brighton and Hove Trade Centre,Nuts,2026-12-06,INV-5,6,6.06
    South East England and the Islands,Portsmouth Harbour Trade Centre,Nuts,2026-12-07,INV-6,7,7.07

    """
  stdout = """
    SALES SUMMARY FOR 2026-12                                         Page 1

    Region / Branch                         Pages   Quantity          Amount
    ------------------------------------------------------------------------
    Region: North
      Bradford                                  1         10          100.00
      Durham                                  2-3         20          200.00
      Hull                                    4-5         30          300.00
      Leeds                                   6-7         40          400.00
    ------------------------------------------------------------------------
    Carried forward                                      100        1,000.00
    \u{c}SALES SUMMARY FOR 2026-12                                         Page 2

    Region / Branch                         Pages   Quantity          Amount
    ------------------------------------------------------------------------
    Brought forward                                      100        1,000.00
    Region (continued): North
      York                                    8-9         -5          -50.25
    Total for North                           1-9         95          949.75
    ------------------------------------------------------------------------
    Carried forward                                       95          949.75
    \u{c}SALES SUMMARY FOR 2026-12                                         Page 3

    Region / Branch                         Pages   Quantity          Amount
    ------------------------------------------------------------------------
    Brought forward                                       95          949.75
    Region: South East England and the Islands
      Brighton and Hove Trade Centre        10-11          6            6.06
      Portsmouth Harbour Trade Centre
                                            12-13          7            7.07
    Total for South East England and        10-13         13           13.13
    ------------------------------------------------------------------------
    Carried forward                                      108          962.88
    \u{c}SALES SUMMARY FOR 2026-12                                         Page 4

    Region / Branch                         Pages   Quantity          Amount
    ------------------------------------------------------------------------
    Brought forward                                      108          962.88
    GRAND TOTAL                              1-14        108          962.88
    ------------------------------------------------------------------------
    END OF SUMMARY

    """
  with_tool(() => {
    ran = run_command("--month 2026-12 --page-length 12 --summary", input: header + rows)
    expect ran.exit_code == 0 and ran.stdout == stdout
    expect ran.stderr.starts_with("summary pages: 4\npages: 14; sales: 7, ")
  })
}

test "the summary of a month with no sales is its grand total" with scenarios {
  stdout = """
    SALES SUMMARY FOR 2026-12                                         Page 1

    Region / Branch                         Pages   Quantity          Amount
    ------------------------------------------------------------------------
    GRAND TOTAL                                 1          0            0.00
    ------------------------------------------------------------------------
    END OF SUMMARY

    """
  with_tool(() => {
    ran = run_command("--month 2026-12 --summary --expect-sales 0", input: header)
    expect ran.exit_code == 0 and ran.stdout == stdout
  })
}

test "a summary is widened for its own figures, and the messages are about the report"
    with scenarios {
  rows = """
    North,Leeds,Bolts,2026-12-01,INV-1,12000000,600000000.00
    North,Leeds,Bolts,2026-12-02,CRN-1,-11999999,-0.01
    North,York,Bolts,2026-12-03,INV-2,2,400000000.01

    """
  stdout = """
    SALES SUMMARY FOR 2026-12                                           Page 1

    Region / Branch                         Pages   Quantity            Amount
    --------------------------------------------------------------------------
    Region: North
      Leeds                                     1          1    599,999,999.99
      York                                      1          2    400,000,000.01
    Total for North                             1          3  1,000,000,000.00

    GRAND TOTAL                                 1          3  1,000,000,000.00
    --------------------------------------------------------------------------
    END OF SUMMARY

    """
  with_tool(() => {
    expect run_command("--month 2026-12 --summary", input: header + rows) == CommandResult {
      stdout,
      stderr: "summary pages: 1\n" + run_command("--month 2026-12", input: header + rows).stderr,
    }
  })
}

test "a quantity that's only too wide where it's carried forward widens a summary" with scenarios {
  rows = """
    North,Bradford,Bolts,2026-12-01,INV-1,6000000,1.00
    North,Durham,Bolts,2026-12-01,INV-2,4000000,1.00
    North,Hull,Bolts,2026-12-01,INV-3,1,1.00
    North,Leeds,Bolts,2026-12-01,INV-4,2,1.00
    North,York,Bolts,2026-12-01,INV-5,-500000,1.00

    """
  stdout = """
    SALES SUMMARY FOR 2026-12                                          Page 1

    Region / Branch                         Pages    Quantity          Amount
    -------------------------------------------------------------------------
    Region: North
      Bradford                                  1   6,000,000            1.00
      Durham                                  2-3   4,000,000            1.00
      Hull                                    4-5           1            1.00
      Leeds                                   6-7           2            1.00
    -------------------------------------------------------------------------
    Carried forward                                10,000,003            4.00
    \u{c}SALES SUMMARY FOR 2026-12                                          Page 2

    Region / Branch                         Pages    Quantity          Amount
    -------------------------------------------------------------------------
    Brought forward                                10,000,003            4.00
    Region (continued): North
      York                                    8-9    -500,000            1.00
    Total for North                           1-9   9,500,003            5.00

    GRAND TOTAL                              1-10   9,500,003            5.00
    -------------------------------------------------------------------------
    END OF SUMMARY

    """
  with_tool(() => {
    ran = run_command("--month 2026-12 --page-length 12 --summary", input: header + rows)
    expect ran.exit_code == 0 and ran.stdout == stdout
  })
}
