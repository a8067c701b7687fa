// These run the real main, and the real Python module, on a simulated machine.
import server/scenarios { CommandResult, run_command, start_command, write_file }
import ./legacy { Legacy }
import ./sales { Sale }
import ./samples { december, from_csv, header }

pub const north = "North,Leeds,Bolts,2026-12-01,A-1,1200,1234.50\n"
pub const south = "South,Hove,Nuts,2026-12-09,A-2,-1,-0.05\n"
pub const refund = "North,Leeds,Bolts,2026-12-09,CRN-0017,-50,-51.44\n"
pub const padlocks = "South,Brighton,Padlocks,2026-12-18,INV-1007,6,143.94\n"

pub const nine_sales = """
  North,Leeds,Bolts,2026-12-01,INV-1001,1200,1234.50
  South,Brighton,"Hinges, brass",2026-12-02,INV-1002,40,318.00
  North,York,Nuts,2026-12-02,INV-1003,5000,425.00
  North,Leeds,Washers,2026-12-04,INV-1004,800,64.80
  North,Leeds,Bolts,2026-12-09,CRN-0017,-50,-51.44
  South,Brighton,"Hinges, brass",2026-12-11,INV-1005,12,95.40
  North,York,Nuts,2026-12-15,INV-1006,250,21.25
  South,Brighton,Padlocks,2026-12-18,INV-1007,6,143.94
  North,York,Nuts,2026-12-22,INV-1008,1000,85.00

  """

pub fn norwich(sale_count: Int) -> Text {
  var rows = ""
  for n in 1..=sale_count {
    rows.add("East,Norwich,Bolts,2026-12-0{n},INV-{n},{n},{n}0.25\n")
  }

  rows
}

pub fn with_tool(scene: fn()) {
  scenarios.run(main, autostart: false, files: [("sales.csv", header + south + north)], scene)
}

pub fn refusal(exit_code: u8, messages: [Text]) -> CommandResult {
  CommandResult { exit_code, stderr: messages.map(message => "salesreport: {message}\n").join("") }
}

test "a report that fits is the old printer's" with scenarios {
  with_tool(() => {
    expect run_command("--month 2026-12 --page-length 12 sales.csv") == CommandResult {
      stdout: Legacy.print_report(december, from_csv(north + south), 12),
      stderr: "pages: 5; sales: 2, all recovered by the extractor\n"
        + "the report is identical to the old printer's\n",
    }
  })
}

test "a total that doesn't fit is printed in full, with a notice" with scenarios {
  input = header + north + south.replace("-0.05", "999999999.99")
  with_tool(() => {
    ran = run_command("--month 2026-12", input: input)
    expect ran.exit_code == 0 and ran.stdout.contains(" 1,199  1,000,001,234.49\n")
    expect ran.stderr == """
      pages: 1; sales: 2, all recovered by the extractor
      figures too wide for the old printer: 1
      the pages were widened to 74 characters, and otherwise match

      """
  })
}

test "nothing is printed if the old printer disagrees" with scenarios {
  right = Legacy.print_report(december, from_csv(north + south), 60)
  Legacy.print_report.answer_next(right.replace("Region: North", "Region:  North"))
  message = `line 5 of the report is "Region: North", but the old printer's is "Region:  North"`
  with_tool(() => {
    expect run_command("--month 2026-12 sales.csv") == refusal(4, [message])
  })
}

test "nothing is printed if the extractor loses, repeats or changes a sale" with scenarios {
  Legacy.extract.answer_next(from_csv(north + each("", south + south, south.replace("05", "06"))))
  message = "the extractor didn't recover the sales that were given"
  with_tool(() => {
    expect run_command("--month 2026-12 sales.csv") == refusal(4, [message])
  })
}

// Hands the real extractor a report with a wrong cent, so that the refusal comes from Python.
type MisreadCent {}

MisreadCent is Legacy {
  forward print_report

  fn extract(self, text: Str) -> List<Sale> { Legacy.extract(text.replace("-0.05\n-", "-0.06\n-")) }
}

test "nothing is printed if the extractor refuses the report"
    with scenarios, Legacy = MisreadCent {} {
  reason = "page 3: Total for Nuts isn't the sum of its sales"
  with_tool(() => {
    expect run_command("--month 2026-12 --page-length 12 sales.csv")
      == refusal(4, ["the extractor refused the report: \"{reason}\""])
  })
}

test "lost output is a failure" with scenarios {
  with_tool(() => {
    process = start_command("--month 2026-12 sales.csv")
    process.close_output()
    expect process.wait_for_exit(1m) == 3
  })
}

test "names that look alike are warned of last, and stay separate groups" with scenarios {
  (rows, options, warnings) = each(
    (
      north + padlocks + "north,Leeds,Bolts,2026-12-20,INV-1009,10,10.29\n",
      "",
      `regions look alike: "North" (line 2), "north" (line 4)`,
    ),
    (
      "East,New York,Café,2026-12-01,INV-1,1,1.00\n"
        + "East,New\u{a0}York,Tea,2026-12-02,INV-2,2,2.00\n"
        + "East,New York,Cafe\u{301},2026-12-03,INV-3,3,3.00\n",
      "--expect-amount 6",
      """
        branches look alike: "New York" (line 2), "New\\u\{a0}York" (line 3)
        products look alike: "Cafe\\u\{301}" (line 4), "Café" (line 2)
        """,
    ),
  )

  with_tool(() => {
    expect run_command("--month 2026-12 {options}", input: header + rows) == CommandResult {
      stdout: Legacy.print_report(december, from_csv(rows), 60),
      stderr: "pages: 1; sales: 3, all recovered by the extractor\n"
        + "the report is identical to the old printer's\n{warnings}\n",
    }
  })
}

test "a widened report has its warnings too, and a long name is given in full" with scenarios {
  long = "o".repeat(2000)
  rows = "N{long},B,P,2026-12-01,A,1,1000000000\nn{long},B,P,2026-12-01,A,1,1\n"
  with_tool(() => {
    ran = run_command("--month 2026-12", input: header + rows)
    expect ran.exit_code == 0
      and ran.stderr.ends_with(
        "otherwise match\nregions look alike: \"N{long}\" (line 2), \"n{long}\" (line 3)\n"
      )
  })
}

test "there's no warning of invoices, or without a report" with scenarios {
  with_tool(() => {
    ran = run_command("--month 2026-12", input: header + north + north.replace("A-1", "a-1"))
    expect ran.exit_code == 0 and not ran.stderr.contains("alike")
    input = header + north + north.replace("North", "north")
    expect run_command("--month 2026-12 --expect-sales 3", input: input)
      == refusal(1, ["sales: expected 3, but found 2"])
  })
}

test "the grand total gets a page to itself if the page before is full" with scenarios {
  stdout = """
    SALES REPORT FOR 2026-12                                          Page 1

    Region / Branch / Product / Sale                Quantity          Amount
    ------------------------------------------------------------------------
    Region: East
      Branch: Norwich
        Product: Bolts
          2026-12-01  INV-1                                1           10.25
          2026-12-02  INV-2                                2           20.25
        Total for Bolts                                    3           30.50
      Total for Norwich                                    3           30.50
    Total for East                                         3           30.50
    ------------------------------------------------------------------------
    Carried forward                                        3           30.50
    \u{c}SALES REPORT FOR 2026-12                                          Page 2

    Region / Branch / Product / Sale                Quantity          Amount
    ------------------------------------------------------------------------
    Brought forward                                        3           30.50
    GRAND TOTAL                                            3           30.50
    ------------------------------------------------------------------------
    END OF REPORT

    """
  with_tool(() => {
    ran = run_command("--month 2026-12 --page-length 14", input: header + norwich(2))
    expect ran.exit_code == 0 and ran.stdout == stdout
  })
}

test "no excerpt or summary is printed unless its report passes both checks" with scenarios {
  options = "--month 2026-12 {each("--region North", "--summary")} sales.csv"
  with_tool(() => {
    Legacy.print_report.answer_next("")
    expect run_command(options) is CommandResult { exit_code: 4, stdout: "", .. }
    Legacy.extract.answer_next([])
    expect run_command(options)
      == refusal(4, ["the extractor didn't recover the sales that were given"])
  })
}

test "a summary gives each region's and branch's total, and its pages in the report"
    with scenarios {
  stdout = """
    SALES SUMMARY FOR 2026-12                                         Page 1

    Region / Branch                         Pages   Quantity          Amount
    ------------------------------------------------------------------------
    Region: North
      Leeds                                     1      1,950        1,247.86
      York                                    1-2      6,250          531.25
    Total for North                           1-2      8,200        1,779.11

    Region: South
      Brighton                                2-3         58          557.34
    Total for South                           2-3         58          557.34

    GRAND TOTAL                               1-3      8,258        2,336.45
    ------------------------------------------------------------------------
    END OF SUMMARY

    """
  with_tool(() => {
    write_file("nine.csv", header + nine_sales)
    expect run_command("--month 2026-12 --page-length 22 --summary nine.csv") == CommandResult {
      stdout,
      stderr: "summary pages: 1\npages: 3; sales: 9, all recovered by the extractor\n"
        + "the report is identical to the old printer's\n",
    }
  })
}

test "a summary of several pages carries its branches forward, and has room for long names"
    with scenarios {
  rows = """
    North,Bradford,Bolts,2026-12-01,INV-1,10,100.00
    North,Durham,Bolts,2026-12-02,INV-2,20,200.00
    North,Hull,Bolts,2026-12-03,INV-3,30,300.00
    North,Leeds,Bolts,2026-12-04,INV-4,40,400.00
    North,York,Bolts,2026-12-05,CRN-1,-5,-50.25
    South East England and the Islands,Brighton and Hove Trade Centre,Nuts,2026-12-06,INV-5,6,6.06
    South East England and the Islands,Portsmouth Harbour Trade Centre,Nuts,2026-12-07,INV-6,7,7.07

    """
  stdout = """
    SALES SUMMARY FOR 2026-12                                         Page 1

    Region / Branch                         Pages   Quantity          Amount
    ------------------------------------------------------------------------
    Region: North
      Bradford                                  1         10          100.00
      Durham                                  2-3         20          200.00
      Hull                                    4-5         30          300.00
      Leeds                                   6-7         40          400.00
    ------------------------------------------------------------------------
    Carried forward                                      100        1,000.00
    \u{c}SALES SUMMARY FOR 2026-12                                         Page 2

    Region / Branch                         Pages   Quantity          Amount
    ------------------------------------------------------------------------
    Brought forward                                      100        1,000.00
    Region (continued): North
      York                                    8-9         -5          -50.25
    Total for North                           1-9         95          949.75
    ------------------------------------------------------------------------
    Carried forward                                       95          949.75
    \u{c}SALES SUMMARY FOR 2026-12                                         Page 3

    Region / Branch                         Pages   Quantity          Amount
    ------------------------------------------------------------------------
    Brought forward                                       95          949.75
    Region: South East England and the Islands
      Brighton and Hove Trade Centre        10-11          6            6.06
      Portsmouth Harbour Trade Centre
                                            12-13          7            7.07
    Total for South East England and        10-13         13           13.13
    ------------------------------------------------------------------------
    Carried forward                                      108          962.88
    \u{c}SALES SUMMARY FOR 2026-12                                         Page 4

    Region / Branch                         Pages   Quantity          Amount
    ------------------------------------------------------------------------
    Brought forward                                      108          962.88
    GRAND TOTAL                              1-14        108          962.88
    ------------------------------------------------------------------------
    END OF SUMMARY

    """
  with_tool(() => {
    ran = run_command("--month 2026-12 --page-length 12 --summary", input: header + rows)
    expect ran.exit_code == 0 and ran.stdout == stdout
    expect ran.stderr.starts_with("summary pages: 4\npages: 14; sales: 7, ")
  })
}

test "the summary of a month with no sales is its grand total" with scenarios {
  stdout = """
    SALES SUMMARY FOR 2026-12                                         Page 1

    Region / Branch                         Pages   Quantity          Amount
    ------------------------------------------------------------------------
    GRAND TOTAL                                 1          0            0.00
    ------------------------------------------------------------------------
    END OF SUMMARY

    """
  with_tool(() => {
    ran = run_command("--month 2026-12 --summary --expect-sales 0", input: header)
    expect ran.exit_code == 0 and ran.stdout == stdout
  })
}

test "a summary is widened for its own figures, and the messages are about the report"
    with scenarios {
  rows = """
    North,Leeds,Bolts,2026-12-01,INV-1,12000000,600000000.00
    North,Leeds,Bolts,2026-12-02,CRN-1,-11999999,-0.01
    North,York,Bolts,2026-12-03,INV-2,2,400000000.01

    """
  stdout = """
    SALES SUMMARY FOR 2026-12                                           Page 1

    Region / Branch                         Pages   Quantity            Amount
    --------------------------------------------------------------------------
    Region: North
      Leeds                                     1          1    599,999,999.99
      York                                      1          2    400,000,000.01
    Total for North                             1          3  1,000,000,000.00

    GRAND TOTAL                                 1          3  1,000,000,000.00
    --------------------------------------------------------------------------
    END OF SUMMARY

    """
  with_tool(() => {
    expect run_command("--month 2026-12 --summary", input: header + rows) == CommandResult {
      stdout,
      stderr: "summary pages: 1\n" + run_command("--month 2026-12", input: header + rows).stderr,
    }
  })
}

test "a summary is followed by the warnings, even of products" with scenarios {
  input = header + north + north.replace("Bolts", "bolts")
  with_tool(() => {
    expect run_command("--month 2026-12 --summary", input: input).stderr
      .ends_with("printer's\nproducts look alike: \"Bolts\" (line 2), \"bolts\" (line 3)\n")
  })
}

test "a lost summary or excerpt is a failure" with scenarios {
  options = each("--summary", "--region North")
  with_tool(() => {
    process = start_command("--month 2026-12 {options} sales.csv")
    process.close_output()
    expect process.wait_for_exit(1m) == 3
  })
}

test "losing any one warning gives exit code 3, and the output is as usual" with scenarios {
  input = header + north + north.replace("North", "north") + north.replace("Leeds", "leeds")
  command = "--month 2026-12 {each("", "--summary", "--region North")}"
  with_tool(() => {
    usual = run_command(command, input: input)
    for _ in 0..each(0, 1) { Stderr.write.answer_next(:done) }
    Stderr.write.answer_next(:failed(:full))
    ran = run_command(command, input: input)
    expect usual.exit_code == 0 and ran.exit_code == 3 and ran.stdout == usual.stdout
  })
}
