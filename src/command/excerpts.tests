// --region and --branch.
import server/scenarios { CommandResult, run_command, write_file }
import ../legacy { Legacy }
import ../main { nine_sales, north, norwich, refusal, south, with_tool }
import ../samples { december, from_csv, header }

const beside_norwich =
  "East,Ipswich,Nuts,2026-12-20,INV-90,100,900.00\nWest,Norwich,Nuts,2026-12-21,INV-91,7,70.00\n"

test "an excerpt is the report of one region, and the expected figures are the whole file's"
    with scenarios {
  stdout = """
    SALES EXCERPT FOR 2026-12                                         Page 1

    Region / Branch / Product / Sale                Quantity          Amount
    ------------------------------------------------------------------------
    Region: South
      Branch: Brighton
        Product: Hinges, brass
          2026-12-02  INV-1002                            40          318.00
          2026-12-11  INV-1005                            12           95.40
        Total for Hinges, brass                           52          413.40
    ------------------------------------------------------------------------
    Carried forward                                       52          413.40
    \u{c}SALES EXCERPT FOR 2026-12                                         Page 2

    Region / Branch / Product / Sale                Quantity          Amount
    ------------------------------------------------------------------------
    Brought forward                                       52          413.40
    Region (continued): South
      Branch (continued): Brighton
        Product: Padlocks
          2026-12-18  INV-1007                             6          143.94
        Total for Padlocks                                 6          143.94
      Total for Brighton                                  58          557.34
    Total for South                                       58          557.34
    ------------------------------------------------------------------------
    END OF EXCERPT

    """
  options = "--page-length 14 --region South --expect-sales 9 --expect-amount 2336.45"
  with_tool(() => {
    expect run_command("--month 2026-12 {options}", input: header + nine_sales) == CommandResult {
      stdout,
      stderr: "excerpt: 3 of 9 sales\npages: 3; sales: 3, all recovered by the extractor\n"
        + "the report is identical to the old printer's\n",
    }
  })
}

test "a branch's excerpt leaves out its look-alike, and its namesake in another region"
    with scenarios {
  rows = """
    North,Newport,Bolts,2026-12-01,INV-1,1,1.00
    South,Newport,Bolts,2026-12-02,INV-2,2,2.00
    South,NEWPORT,Bolts,2026-12-03,INV-3,4,4.00
    South,Bath,Nuts,2026-12-04,INV-4,8,8.00
    South,Newport,Nuts,2026-12-05,INV-5,16,16.00

    """
  stdout = """
    SALES EXCERPT FOR 2026-12                                         Page 1

    Region / Branch / Product / Sale                Quantity          Amount
    ------------------------------------------------------------------------
    Region: South
      Branch: Newport
        Product: Bolts
          2026-12-02  INV-2                                2            2.00
        Total for Bolts                                    2            2.00
        Product: Nuts
          2026-12-05  INV-5                               16           16.00
        Total for Nuts                                    16           16.00
      Total for Newport                                   18           18.00
    ------------------------------------------------------------------------
    END OF EXCERPT

    """
  with_tool(() => {
    ran = run_command("--month 2026-12 --region South --branch Newport", input: header + rows)
    expect ran == CommandResult {
      stdout,
      stderr: """
        excerpt: 2 of 5 sales
        pages: 1; sales: 2, all recovered by the extractor
        the report is identical to the old printer's
        branches look alike: "NEWPORT" (line 4), "Newport" (line 3)

        """,
    }
  })
}

test "sales outside an excerpt don't widen it, but their names are still warned of" with scenarios {
  input = header + north + south + "south,Hove,Nuts,2026-12-09,A-3,1,1000000000\n"
  with_tool(() => {
    ran = run_command("--month 2026-12 --region North", input: input)
    alone = Legacy.print_report(december, from_csv(north), 60)
    expect ran.stdout == samples.as_excerpt(alone, is_of_branch: false)
    expect ran.stderr.ends_with(
      "printer's\nregions look alike: \"South\" (line 3), \"south\" (line 4)\n"
    )
  })
}

test "no excerpt is printed if no sale matches" with scenarios {
  (options, message, hint) = each(
    ("--region north", `no sales for region "north"`, `region "North" looks like "north"`),
    (
      "--region North --branch leeds",
      `no sales for branch "leeds"`,
      `branch "Leeds" looks like "leeds"`,
    ),
  )

  with_tool(() => {
    expect run_command("--month 2026-12 {options}", input: header + nine_sales)
      == refusal(1, [message, hint])
  })
}

test "a branch's excerpt ends at the branch's total" with scenarios {
  stdout = """
    SALES EXCERPT FOR 2026-12                                         Page 1

    Region / Branch / Product / Sale                Quantity          Amount
    ------------------------------------------------------------------------
    Region: North
      Branch: Leeds
        Product: Bolts
          2026-12-01  INV-1001                         1,200        1,234.50
          2026-12-09  CRN-0017                           -50          -51.44
        Total for Bolts                                1,150        1,183.06
        Product: Washers
          2026-12-04  INV-1004                           800           64.80
        Total for Washers                                800           64.80
      Total for Leeds                                  1,950        1,247.86
    ------------------------------------------------------------------------
    END OF EXCERPT

    """
  with_tool(() => {
    write_file("nine.csv", header + nine_sales)
    ran = run_command("--month 2026-12 --region North --branch Leeds nine.csv")
    expect ran.exit_code == 0 and ran.stdout == stdout
  })
}

test "a region's excerpt ends at the region's total" with scenarios {
  stdout = """
    SALES EXCERPT FOR 2026-12                                         Page 1

    Region / Branch / Product / Sale                Quantity          Amount
    ------------------------------------------------------------------------
    Region: North
      Branch: Leeds
        Product: Bolts
          2026-12-01  INV-1001                         1,200        1,234.50
          2026-12-09  CRN-0017                           -50          -51.44
        Total for Bolts                                1,150        1,183.06
        Product: Washers
          2026-12-04  INV-1004                           800           64.80
        Total for Washers                                800           64.80
      Total for Leeds                                  1,950        1,247.86

      Branch: York
        Product: Nuts
          2026-12-02  INV-1003                         5,000          425.00
          2026-12-15  INV-1006                           250           21.25
          2026-12-22  INV-1008                         1,000           85.00
        Total for Nuts                                 6,250          531.25
      Total for York                                   6,250          531.25
    Total for North                                    8,200        1,779.11
    ------------------------------------------------------------------------
    END OF EXCERPT

    """
  with_tool(() => {
    ran = run_command(
      "--month 2026-12 --region North --expect-sales 9 --expect-amount 2336.45",
      input: header + nine_sales,
    )
    expect ran.exit_code == 0 and ran.stdout == stdout
  })
}

test "an excerpt of the file's only branch has no region's total, and stays widened"
    with scenarios {
  rows = """
    North,Leeds,Rivets,2026-12-01,INV-1,9999999,500.00
    North,Leeds,Rivets,2026-12-02,INV-2,1,0.01

    """
  stdout = """
    SALES EXCERPT FOR 2026-12                                          Page 1

    Region / Branch / Product / Sale                 Quantity          Amount
    -------------------------------------------------------------------------
    Region: North
      Branch: Leeds
        Product: Rivets
          2026-12-01  INV-1                         9,999,999          500.00
          2026-12-02  INV-2                                 1            0.01
        Total for Rivets                           10,000,000          500.01
      Total for Leeds                              10,000,000          500.01
    -------------------------------------------------------------------------
    END OF EXCERPT

    """
  with_tool(() => {
    ran = run_command("--month 2026-12 --region North --branch Leeds", input: header + rows)
    expect ran.exit_code == 0 and ran.stdout == stdout
  })
}

test "an excerpt loses a page that the grand total had to itself" with scenarios {
  stdout = """
    SALES EXCERPT FOR 2026-12                                         Page 1

    Region / Branch / Product / Sale                Quantity          Amount
    ------------------------------------------------------------------------
    Region: East
      Branch: Norwich
        Product: Bolts
          2026-12-01  INV-1                                1           10.25
          2026-12-02  INV-2                                2           20.25
        Total for Bolts                                    3           30.50
      Total for Norwich                                    3           30.50
    ------------------------------------------------------------------------
    END OF EXCERPT

    """
  with_tool(() => {
    ran = run_command(
      "--month 2026-12 --page-length 14 --region East --branch Norwich",
      input: header + norwich(2) + beside_norwich,
    )
    expect ran.exit_code == 0 and ran.stdout == stdout
  })
}

test "a branch's excerpt loses a page that would only repeat the region's heading" with scenarios {
  stdout = """
    SALES EXCERPT FOR 2026-12                                         Page 1

    Region / Branch / Product / Sale                Quantity          Amount
    ------------------------------------------------------------------------
    Region: East
      Branch: Norwich
        Product: Bolts
          2026-12-01  INV-1                                1           10.25
          2026-12-02  INV-2                                2           20.25
          2026-12-03  INV-3                                3           30.25
        Total for Bolts                                    6           60.75
      Total for Norwich                                    6           60.75
    ------------------------------------------------------------------------
    END OF EXCERPT

    """
  with_tool(() => {
    ran = run_command(
      "--month 2026-12 --page-length 14 --region East --branch Norwich",
      input: header + norwich(3) + beside_norwich,
    )
    expect ran.exit_code == 0 and ran.stdout == stdout
    expect ran.stderr.starts_with("excerpt: 3 of 5 sales\npages: 2; sales: 3, ")
  })
}

test "a branch's excerpt of one sale fits one page, however short" with scenarios {
  stdout = """
    SALES EXCERPT FOR 2026-12                                         Page 1

    Region / Branch / Product / Sale                Quantity          Amount
    ------------------------------------------------------------------------
    Region: North
      Branch: Leeds
        Product: Bolts
          2026-12-01  INV-1                                2           10.25
        Total for Bolts                                    2           10.25
      Total for Leeds                                      2           10.25
    ------------------------------------------------------------------------
    END OF EXCERPT

    """
  with_tool(() => {
    ran = run_command(
      "--month 2026-12 --page-length 12 --region North --branch Leeds",
      input: header + "North,Leeds,Bolts,2026-12-01,INV-1,2,10.25\n",
    )
    expect ran.exit_code == 0 and ran.stdout == stdout
  })
}

test "a branch's excerpt keeps a page that its own total starts" with scenarios {
  stdout = """
    SALES EXCERPT FOR 2026-12                                         Page 1

    Region / Branch / Product / Sale                Quantity          Amount
    ------------------------------------------------------------------------
    Region: East
      Branch: Norwich
        Product: Bolts
          2026-12-01  INV-1                                1           10.25
          2026-12-02  INV-2                                2           20.25
          2026-12-03  INV-3                                3           30.25
          2026-12-04  INV-4                                4           40.25
        Total for Bolts                                   10          101.00
    ------------------------------------------------------------------------
    Carried forward                                       10          101.00
    \u{c}SALES EXCERPT FOR 2026-12                                         Page 2

    Region / Branch / Product / Sale                Quantity          Amount
    ------------------------------------------------------------------------
    Brought forward                                       10          101.00
    Region (continued): East
      Branch (continued): Norwich
      Total for Norwich                                   10          101.00
    ------------------------------------------------------------------------
    END OF EXCERPT

    """
  with_tool(() => {
    ran = run_command(
      "--month 2026-12 --page-length 14 --region East --branch Norwich",
      input: header + norwich(4) + beside_norwich,
    )
    expect ran.exit_code == 0 and ran.stdout == stdout
  })
}

test "a region's excerpt keeps a page that its own total starts" with scenarios {
  rows = """
    West,Bath,Nuts,2026-12-01,INV-1,1,1.00
    West,Bath,Nuts,2026-12-02,INV-2,1,1.00
    West,Bath,Nuts,2026-12-03,INV-3,1,1.00
    East,Norwich,Bolts,2026-12-04,INV-4,5,50.00

    """
  stdout = """
    SALES EXCERPT FOR 2026-12                                         Page 1

    Region / Branch / Product / Sale                Quantity          Amount
    ------------------------------------------------------------------------
    Region: West
      Branch: Bath
        Product: Nuts
          2026-12-01  INV-1                                1            1.00
          2026-12-02  INV-2                                1            1.00
          2026-12-03  INV-3                                1            1.00
        Total for Nuts                                     3            3.00
      Total for Bath                                       3            3.00
    ------------------------------------------------------------------------
    Carried forward                                        3            3.00
    \u{c}SALES EXCERPT FOR 2026-12                                         Page 2

    Region / Branch / Product / Sale                Quantity          Amount
    ------------------------------------------------------------------------
    Brought forward                                        3            3.00
    Region (continued): West
    Total for West                                         3            3.00
    ------------------------------------------------------------------------
    END OF EXCERPT

    """
  with_tool(() => {
    ran = run_command("--month 2026-12 --page-length 14 --region West", input: header + rows)
    expect ran.exit_code == 0 and ran.stdout == stdout
  })
}
