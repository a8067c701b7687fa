const starred = """
  SALES REPORT FOR 2026-12    Page 1
  ----------------------------------
  Region: North *********  **************
        A-1  *********  **************
  \u{c}SALES REPORT FOR 2026-12    Page 2
  Total for ****          2  **************

  """

const widened = """
  SALES REPORT FOR 2026-12       Page 1
  -------------------------------------
  Region: North *********  **************
        A-1  10,000,000  1,000,000,000.00
  \u{c}SALES REPORT FOR 2026-12       Page 2
  Total for ****           2   -100,000,000.00

  """

const wide = Columns { quantity: 10, amount: 16 }

fn mismatched_line(new_report: Str, old_report: Str = starred, columns: Columns = wide) -> Int? {
  _ = restored_figures(new_report, old_report, columns) catch e { return e.line }
  none
}

test "wider columns may restore the figures that were lost" {
  expect restored_figures(widened, starred, wide) == 3
}

test "if no figure was lost, even the spacing has to match" {
  expect restored_figures(widened, widened, old_columns) == 0
  expect mismatched_line(widened.replace("A-1", "A-1 "), widened, old_columns) == 4
  expect mismatched_line(widened.replace("\n---", "\n"), widened, old_columns) == 2
}

test "columns aren't widened unless a figure was lost" {
  old_report = "\nGRAND TOTAL          2            1.00"
  expect mismatched_line("\nGRAND TOTAL           2              1.00", old_report) == 2
}

test "a lost figure excuses no other change" {
  (before, after, line) = each(
    ("REPORT", "REPORTS", 1),
    ("Page 1", "Page 3", 1),
    (" Page 1", "Page 1", 1),
    ("-".repeat(37), "", 2),
    ("\n---", "\n--", 2),
    ("Region: ", "Region:  ", 3),
    ("North *********  **************", "North 10,000,000  1,000,000,000.00", 3),
    ("10,000,000", "", 4),
    ("10,000,000", " 9,999,999", 4),
    ("10,000,000", "**********", 4),
    ("10,000,000  ", "10,000,000 9", 4),
    ("A-1", "A-2", 4),
    ("\u{c}", "", 5),
    ("  2  ", "  3  ", 6),
    ("  2  ", " 2   ", 6),
    ("for ****", "for 1234", 6),
  )
  expect mismatched_line(widened.replace(before, after)) == line
}

test "a figure that the old printer shows can't grow" {
  old_report = starred.replace("A-1  *********", "A-1  0,000,000")
  expect mismatched_line(widened, old_report) == 4
}

test "a line that's too short for its columns doesn't match" {
  expect mismatched_line("GRAND TOTAL   ", "GRAND TOTAL") == 1
}

test "a report that ends early or late doesn't match" {
  expect restored_figures(widened + "\n", starred, wide) fails Mismatch {
    line: 8,
    old_line: none,
    ..,
  }

  expect restored_figures(widened, starred + "\n", wide) fails Mismatch {
    line: 8,
    new_line: none,
    ..,
  }
}

test "a mismatch says which report has ended" {
  expect "{Mismatch { line: 8, new_line: none, old_line: "x" }}"
    == "line 8 of the report is missing, but the old printer's is x"
  expect "{Mismatch { line: 8, new_line: "x", old_line: none }}"
    == "line 8 of the report is x, but the old printer's is missing"
}
