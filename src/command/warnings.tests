// The warnings of names that look alike.
import unix { Stderr }
import server/scenarios { CommandResult, run_command }
import ../legacy { Legacy }
import ../main { north, padlocks, refusal, with_tool }
import ../samples { december, from_csv, header }

test "names that look alike are warned of last, and stay separate groups" with scenarios {
  (rows, options, warnings) = each(
    (
      north + padlocks + "north,Leeds,Bolts,2026-12-20,INV-1009,10,10.29\n",
      "",
      `regions look alike: "North" (line 2), "north" (line 4)`,
    ),
    (
      "East,New York,Café,2026-12-01,INV-1,1,1.00\n"
        + "East,New\u{a0}York,Tea,2026-12-02,INV-2,2,2.00\n"
        + "East,New York,Cafe\u{301},2026-12-03,INV-3,3,3.00\n",
      "--expect-amount 6",
      """
        branches look alike: "New York" (line 2), "New\\u\{a0}York" (line 3)
        products look alike: "Cafe\\u\{301}" (line 4), "Café" (line 2)
        """,
    ),
  )

  with_tool(() => {
    expect run_command("--month 2026-12 {options}", input: header + rows) == CommandResult {
      stdout: Legacy.print_report(december, from_csv(rows), 60),
      stderr: "pages: 1; sales: 3, all recovered by the extractor\n"
        + "the report is identical to the old printer's\n{warnings}\n",
    }
  })
}

test "a widened report has its warnings too, and a long name is given in full" with scenarios {
  long = "o".repeat(2000)
  rows = "N{long},B,P,2026-12-01,A,1,1000000000\nn{long},B,P,2026-12-01,A,1,1\n"
  with_tool(() => {
    ran = run_command("--month 2026-12", input: header + rows)
    expect ran.exit_code == 0
      and ran.stderr.ends_with(
        "otherwise match\nregions look alike: \"N{long}\" (line 2), \"n{long}\" (line 3)\n"
      )
  })
}

test "a summary is followed by the warnings, even of products" with scenarios {
  input = header + north + north.replace("Bolts", "bolts")
  with_tool(() => {
    expect run_command("--month 2026-12 --summary", input: input).stderr
      .ends_with("printer's\nproducts look alike: \"Bolts\" (line 2), \"bolts\" (line 3)\n")
  })
}

test "there's no warning of invoices, or without a report" with scenarios {
  with_tool(() => {
    ran = run_command("--month 2026-12", input: header + north + north.replace("A-1", "a-1"))
    expect ran.exit_code == 0 and not ran.stderr.contains("alike")
    input = header + north + north.replace("North", "north")
    expect run_command("--month 2026-12 --expect-sales 3", input: input)
      == refusal(1, ["sales: expected 3, but found 2"])
  })
}

test "losing any one warning gives exit code 3, and the output is as usual" with scenarios {
  input = header + north + north.replace("North", "north") + north.replace("Leeds", "leeds")
  command = "--month 2026-12 {each("", "--summary", "--region North")}"
  with_tool(() => {
    usual = run_command(command, input: input)
    for _ in 0..each(0, 1) { Stderr.write.answer_next(:done) }
    Stderr.write.answer_next(:failed(:full))
    ran = run_command(command, input: input)
    expect usual.exit_code == 0 and ran.exit_code == 3 and ran.stdout == usual.stdout
  })
}
