// salesreport --month YYYY-MM [--page-length LINES]
//             [--expect-sales N] [--expect-amount AMOUNT]
//             [--summary | --region NAME [--branch NAME]] [FILE]
import cli
import io
import system
import time
import unix { Stderr }
import ./alike
import ./compare
import ./excerpt { Selection }
import ./ledger { SaleCount, WrittenAmount }
import ./legacy
import ./paging { PageLength }
import ./report { Report }
import ./sales { Sale }
import ./sales_csv { Export }
import ./summary

// Python's dates have no year 0.
type Month = time.YearMonth where it.year >= 1, "must be 0001-01 or later"

// Prints a month's sales as a paged report, once the old printer and extractor agree with it.
data Options {
  file: cli.File?,  // CSV with region, branch, product, date, invoice, quantity and amount
  month: Month,  // the month that the sales are from
  page_length: PageLength = 60,  // the most lines on a page

  // These are lists so that a later figure can't cancel an earlier one.
  expect_sales: List<SaleCount>,  // print nothing unless there are this many sales
  // print nothing unless this is the grand total, net of refunds
  expect_amount: List<WrittenAmount>,

  summary: Bool,  // print each region's and branch's total and pages, in place of the report
  region: Text?,  // print an excerpt, with just this region's sales
  branch: Text?,  // narrow the excerpt to this branch of the region
}
  where branch is none or region is not none, "--branch needs --region",
    not summary or region is none, "--summary can't be used with --region or --branch"

Options is cli.Cli {
  file as "FILE",
  month as "--month YYYY-MM",
  page_length as "--page-length LINES",
  expect_sales as "--expect-sales N",
  expect_amount as "--expect-amount AMOUNT",
  region as "--region NAME",
  branch as "--branch NAME"
}

// What's printed.
type Request = report | summary | excerpt(Selection)

fn Options.request(self) -> Request {
  claim match result {
    :report => @region is none and not @summary
    :summary => @summary
    :excerpt(selection) => @region == selection.region and @branch == selection.branch
  }

  if @region is some(region) { return :excerpt(Selection { region, branch: @branch }) }
  if @summary { :summary } else { :report }
}

// The parser can only refuse repeats of every option or of none, and its help says of a list that
// it can be repeated. So these are counted here. A value that looks like an option never stands
// alone.
fn repeated_option() -> Str? {
  arguments = Env.args()
  before_operands = arguments[..arguments.find_where(word => word == "--") else arguments.size]
  for option in ["--region", "--branch"] {
    if before_operands.count(word => word.cut('=').0 == option) > 1 { return option }
  }

  none
}

table Problem      | exit_code: u8 {
  invalid_sales    | 1
  unexpected_sales | 1
  no_sales         | 1
  unreadable_input | 2
  lost_output      | 3
  failed_check     | 4
}

type Failure { problem: Problem, messages: List<LogLine> }

fn read_sales(options: Options) -> Export {
  // It returns all that was parsed, for the month that was asked for.
  claim if succeeds {
    any sales_csv.parse(_, month) returned parsed { month == options.month and result == parsed }
  }

  // Input that stops in the middle of a line is never read as sales.
  claim if succeeds {
    any io.Reader.read_all(_) returned input { input.is_empty() or input.ends_with("\n") }
  }

  bytes = io.reader_or_stdin(options.file?.path()).read_all() catch e {
    fail Failure { problem: :unreadable_input, messages: ["{e}"] }
  }

  text = bytes.utf8()
    else fail Failure { problem: :invalid_sales, messages: ["the input isn't UTF-8"] }
  sales_csv.parse(text, options.month) catch e {
    fail Failure { problem: :invalid_sales, messages: [system.unquoted_line("{e}")] }
  }
}

fn check_against_ledger(all_read: [Sale], options: Options) {
  differences = ledger.differences(all_read, options.expect_sales, options.expect_amount)
  if not differences.is_empty() {
    messages = differences.map(difference => system.unquoted_line(difference))
    fail Failure { problem: :unexpected_sales, messages }
  }
}

fn choose_sales(all_read: [Sale], selection: Selection) -> List<Sale> {
  excerpt.choose(all_read, selection) catch e {
    messages = e.messages.map(message => system.unquoted_line(message))
    fail Failure { problem: :no_sales, messages }
  }
}

fn checked_report(options: Options, chosen: [Sale]) -> Report {
  report.write(options.month, chosen, options.page_length) catch e {
    message: LogLine = match e {
      compare.Mismatch(mismatch) => "{mismatch}"
      legacy.Unreadable(refusal) => "the extractor refused the report: {refusal.reason}"
      report.NotRecovered(_) => "the extractor didn't recover the sales that were given"
    }

    fail Failure { problem: :failed_check, messages: [message] }
  }
}

fn print(text: Str) {
  io.write_stdout(text) catch e {
    fail Failure { problem: :lost_output, messages: ["the output is incomplete: {e}"] }
  }
}

fn log_checks(written: Report, sale_count: Int) {
  Log.line("pages: {written.pages.size}; sales: {sale_count}, all recovered by the extractor")
  if written.restored_figures == 0 {
    Log.line("the report is identical to the old printer's")
  } else {
    Log.line("figures too wide for the old printer: {written.restored_figures}")
    width = written.layout.page_width()
    Log.line("the pages were widened to {width} characters, and otherwise match")
  }
}

// These don't go through the log, which ignores a write that fails.
fn write_warnings(warnings: [Text]) {
  // It succeeds just if standard error took every warning, in full, once and in order.
  claim succeeds == every Stderr.write(_) returned outcome { outcome is :done }
  claim if succeeds {
    Stderr.write.calls.map(call => call.args.bytes) == warnings.map(warning => "{warning}\n".bytes)
  }

  for warning in warnings {
    if Stderr.write("{warning}\n") is :failed(_) {
      fail Failure { problem: :lost_output, messages: ["a look-alike warning couldn't be written"] }
    }
  }
}

spec fn asked_for(all_read: [Sale], request: Request) -> [Sale] {
  :excerpt(selection) = request else return all_read
  all_read.filter(sale => excerpt.is_asked_for(sale, selection))
}

fn run(options: Options) {
  // The only text that's printed is a report that passed its checks, or its excerpt or summary if
  // that was asked for. It has the month, the page length and just the sales that were asked for.
  claim before io.write_stdout(bytes) {
    any report.write(month, chosen, page_length) returned checked {
      month == options.month
        and page_length == options.page_length
        and (any read_sales(_) returned all_read {
          chosen == asked_for(all_read.sales, options.request())
        })
        and match options.request() {
          :report => bytes == checked.text.bytes
          :summary => any summary.write(source) returned summarized {
            source == checked and bytes == summarized.text.bytes
          }
          :excerpt(_) => any Report.as_excerpt(source, _) returned text {
            source == checked and bytes == text.bytes
          }
        }
    }
  }

  // An excerpt's pages are true of the whole file, and end at the total that was asked for.
  claim before Report.as_excerpt(source, level) {
    options.request() is :excerpt(selection) and every read_sales(_) returned all_read {
      if paging.up_to_total(source.pages, level) returns shown {
        excerpt.is_excerpt(shown, all_read.sales, selection)
      }
    }
  }

  // The whole file's sales come to every figure that was given for them.
  claim before io.write_stdout(_) {
    every read_sales(_) returned all_read {
      ledger.agrees(all_read.sales, options.expect_sales, options.expect_amount)
    }
  }

  // It only succeeds if that text was printed, once and in full.
  claim if succeeds {
    io.write_stdout.calls.size == 1 and io.write_stdout returned _
  }

  // It then writes every warning about the names that were read.
  claim if succeeds {
    any read_sales(_) returned all_read {
      any alike.warnings(compared) returned warnings {
        compared == all_read and write_warnings(warnings) returned _
      }
    }
  }

  claim never uses Stdout except [io.write_stdout]

  export = read_sales(options)
  check_against_ledger(export.sales, options)

  request = options.request()
  chosen: [Sale] = match request {
    :report | :summary => export.sales
    :excerpt(selection) => choose_sales(export.sales, selection)
  }

  written = checked_report(options, chosen)
  match request {
    :report => print(written.text)
    :summary => {
      summarized = summary.write(written)
      print(summarized.text)
      Log.line("summary pages: {summarized.page_count}")
    }
    :excerpt(selection) => {
      proof excerpt.cut_is_excerpt(written.pages, export.sales, selection)
      print(written.as_excerpt(selection.level()))
      Log.line("excerpt: {chosen.size} of {export.sales.size} sales")
    }
  }

  log_checks(written, chosen.size)
  write_warnings(alike.warnings(export))
}

fn main() -> u8 {
  // Nothing else is printed, apart from the help.
  claim never uses Stdout except [run, cli.read, cli.report]

  // The command runs at most once, with the options as they were given.
  claim before run(used) { cli.read<Options> returned used }
  claim run.calls.size <= 1

  // Exit code 0 means that it succeeded, unless it was only asked for its help.
  claim if result == 0 { run returned _ or cli.read<Options> failed _ }

  options = cli.read<Options>("salesreport") catch e { return cli.report(e) }
  if repeated_option() is some(option) {
    return cli.report(
      cli.invalid("salesreport", system.unquoted_line("{option} can only be given once"))
    )
  }

  run(options) catch e {
    for message in e.messages { Log.line("salesreport: {message}") }
    return e.problem.exit_code
  }

  0
}
