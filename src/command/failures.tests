// What happens if the older module disagrees, or the output is lost.
import server/scenarios { CommandResult, run_command, start_command }
import ../legacy { Legacy }
import ../main { north, refusal, south, with_tool }
import ../sales { Sale }
import ../samples { december, from_csv }

// Hands the real extractor a report with a wrong cent, so that the refusal comes from Python.
type MisreadCent {}

MisreadCent is Legacy {
  forward print_report

  fn extract(self, text: Str) -> List<Sale> { Legacy.extract(text.replace("-0.05\n-", "-0.06\n-")) }
}

test "nothing is printed if the old printer disagrees" with scenarios {
  right = Legacy.print_report(december, from_csv(north + south), 60)
  Legacy.print_report.answer_next(right.replace("Region: North", "Region:  North"))
  message = `line 5 of the report is "Region: North", but the old printer's is "Region:  North"`
  with_tool(() => {
    expect run_command("--month 2026-12 sales.csv") == refusal(4, [message])
  })
}

test "nothing is printed if the extractor loses, repeats or changes a sale" with scenarios {
  Legacy.extract.answer_next(from_csv(north + each("", south + south, south.replace("05", "06"))))
  message = "the extractor didn't recover the sales that were given"
  with_tool(() => {
    expect run_command("--month 2026-12 sales.csv") == refusal(4, [message])
  })
}

test "nothing is printed if the extractor refuses the report"
    with scenarios, Legacy = MisreadCent {} {
  reason = "page 3: Total for Nuts isn't the sum of its sales"
  with_tool(() => {
    expect run_command("--month 2026-12 --page-length 12 sales.csv")
      == refusal(4, ["the extractor refused the report: \"{reason}\""])
  })
}

test "no excerpt or summary is printed unless its report passes both checks" with scenarios {
  options = "--month 2026-12 {each("--region North", "--summary")} sales.csv"
  with_tool(() => {
    Legacy.print_report.answer_next("")
    expect run_command(options) is CommandResult { exit_code: 4, stdout: "", .. }
    Legacy.extract.answer_next([])
    expect run_command(options)
      == refusal(4, ["the extractor didn't recover the sales that were given"])
  })
}

test "lost output is a failure" with scenarios {
  with_tool(() => {
    process = start_command("--month 2026-12 sales.csv")
    process.close_output()
    expect process.wait_for_exit(1m) == 3
  })
}

test "a lost summary or excerpt is a failure" with scenarios {
  options = each("--summary", "--region North")
  with_tool(() => {
    process = start_command("--month 2026-12 {options} sales.csv")
    process.close_output()
    expect process.wait_for_exit(1m) == 3
  })
}
