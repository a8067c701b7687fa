const starred = "Title\n---\nSale *** ****\n\u{c}Total 2 ****\n"
const widened = "Title\n-----\nSale   1,000  10.00\n\u{c}Total  2  10.00\n"

test "wider columns may restore the figures that were lost" {
  expect restored_figures(widened, starred) == 3
}

test "if no figure was lost, even the spacing has to match" {
  expect restored_figures(widened, widened) == 0
  expect restored_figures(widened.replace("Sale", "Sale "), widened) fails Mismatch { line: 3, .. }
  expect restored_figures(widened.replace("-----", "---"), widened) fails Mismatch { line: 2, .. }
}

fn mismatched_line(new_report: Str) -> Int? {
  _ = restored_figures(new_report, starred) catch e { return e.line }
  none
}

test "a lost figure excuses no other change" {
  (before, after, line) = each(
    ("Title", "Tile", 1),
    ("-----", "", 2),
    ("1,000", "", 3),
    ("  2  ", "  3  ", 4),
    ("\u{c}", "", 4),
  )
  expect mismatched_line(widened.replace(before, after)) == line
}

test "a report that ends early or late doesn't match" {
  expect restored_figures(widened + "\n", starred) fails Mismatch { line: 6, old_line: none, .. }
  expect restored_figures(widened, starred + "\n") fails Mismatch { line: 6, new_line: none, .. }
}
