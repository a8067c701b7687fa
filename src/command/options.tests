// Which command lines are refused.
import server/scenarios { CommandResult, run_command }
import ../main { nine_sales, refusal, with_tool }
import ../samples { header }

test "a missing month, the year 0 and a page that's too short are wrong options" with scenarios {
  with_tool(() => {
    for options in ["", "--month 0000-12", "--month 2026-12 --page-length 11"] {
      expect run_command("sales.csv {options}") is CommandResult { exit_code: 2, stdout: "", .. }
    }
  })
}

test "options that don't go together are refused before anything is read" with scenarios {
  (options, message) = each(
    ("--branch Leeds", "--branch needs --region"),
    ("--region North --region South", "--region can only be given once"),
    ("--region North --region=South", "--region can only be given once"),
    ("--region=North --region North", "--region can only be given once"),
    ("--region North --branch Leeds --branch York", "--branch can only be given once"),
    ("--summary --region North", "--summary can't be used with --region or --branch"),
    (
      "--region North --branch Leeds --summary",
      "--summary can't be used with --region or --branch",
    ),
    ("--summary --branch Leeds", "--branch needs --region"),
  )

  with_tool(() => {
    ran = run_command("--month 2026-12 {options}", input: each("", header + nine_sales))
    expect ran.exit_code == 2 and ran.stdout == "" and ran.stderr.contains(message)
  })
}

test "only a second use of the option itself is a repeat" with scenarios {
  with_tool(() => {
    expect run_command("--month 2026-11 --month 2026-12 --region North sales.csv").exit_code == 0
    expect run_command("--month 2026-12 --region=--region sales.csv")
      == refusal(1, [`no sales for region "--region"`])
    expect run_command("--month 2026-12 --region North -- --region")
      == refusal(2, [`"--region": no such file or folder`])
    expect run_command("--month 2026-12 --branch -- --region A --region B").exit_code == 2
  })
}
