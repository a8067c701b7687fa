// Compares a new report with the old printer's. Of the new layout, it only knows the columns'
// widths.
import ./columns { Columns }

// These describe the old printer, so they aren't taken from the layout that they judge.
pub const old_columns = Columns { quantity: 9, amount: 14 }
const gutter = 2
const title = "SALES REPORT FOR "

// How each line that has the two columns begins. A name never comes first, so it can't forge one.
const labels: List<Text> = [
  "      ", "    Total for ", "  Total for ", "Total for ", "GRAND TOTAL", "Brought forward",
  "Carried forward", "Region / Branch ",
]

// A line is none if its report has ended.
pub data Mismatch { line: Int, new_line: Text?, old_line: Text? }

pub Mismatch is Shown {
  fn text(self) -> LogLine {
    (ours, theirs) = (@new_line else "missing", @old_line else "missing")
    "line {@line} of the report is {ours}, but the old printer's is {theirs}"
  }
}

spec fn is_heading(line: [u8]) -> Bool {
  line.starts_with("Region:")
    or line.starts_with("Region (")
    or line.starts_with("  Branch")
    or line.starts_with("    Product")
}

spec fn unspaced(line: [u8]) -> [u8] { line.filter(byte => byte != ' ') }

// A heading never differs. Nor does more than the spacing of a line, unless it's a rule or has
// asterisks.
spec fn is_faithful(new_line: [u8], old_line: [u8]) -> Bool {
  if is_heading(old_line) { return new_line == old_line }
  old_line.starts_with("-") or old_line.has('*') or unspaced(new_line) == unspaced(old_line)
}

// No line is added, lost or moved, so the pages break in the same places.
pub spec fn has_same_lines(new_report: [u8], old_report: [u8]) -> Bool {
  new_lines = new_report.parts('\n')
  old_lines = old_report.parts('\n')
  new_lines.size == old_lines.size
    and every at, old_line in old_lines { is_faithful(new_lines[at], old_line) }
}

// Returns how many figures the new report shows where the old one has asterisks. If there are any,
// its columns, rules and titles are wider by just what `columns` adds, and nothing else differs.
pub fn restored_figures(new_report: Str, old_report: Str, columns: Columns) -> Int {
  require columns.quantity >= old_columns.quantity, columns.amount >= old_columns.amount

  claim (succeeds and result == 0) == (new_report == old_report)

  // With the old printer's own widths, nothing is excused.
  claim if succeeds and columns == old_columns { new_report == old_report }

  claim if succeeds { has_same_lines(new_report, old_report) }

  if new_report == old_report { return 0 }

  new_lines = new_report.split('\n').list()
  old_lines = old_report.split('\n').list()
  var restored = 0, first_changed: Int? = none
  for at in 0..max(new_lines.size, old_lines.size) {
    invariant at <= new_lines.size and at <= old_lines.size

    (some(new_line), some(old_line)) =
      (new_lines.get(at), old_lines.get(at)) else fail mismatch(at, new_lines, old_lines)
    if first_changed is none and new_line != old_line { first_changed = at }
    restored += restored_in_line(new_line, old_line, columns)
      else fail mismatch(at, new_lines, old_lines)
  }

  if restored == 0 {
    fail mismatch(
      first_changed else panic("different reports differ in a line"),
      new_lines,
      old_lines,
    )
  }

  restored
}

fn mismatch(at: Int, new_lines: [Str], old_lines: [Str]) -> Mismatch {
  Mismatch { line: at + 1, new_line: new_lines.get(at), old_line: old_lines.get(at) }
}

// Returns none if wider columns don't explain how the lines differ.
fn restored_in_line(new_line: [u8], old_line: [u8], columns: Columns) -> Int? {
  claim if result is some(restored) {
    is_faithful(new_line, old_line) and (columns != old_columns or restored == 0)
  }

  added = columns.quantity - old_columns.quantity + columns.amount - old_columns.amount
  if labels.any(label => old_line.starts_with(label)) {
    if new_line.size != old_line.size + added { return none }
    return restored_in_columns(new_line, old_line, columns.quantity)
  }

  is_match = if old_line.starts_with("-") {
    is_stretched(new_line, old_line, 0, '-', added)
  } else if old_line.starts_with(title) or old_line.starts_with("\u{c}" + title) {
    is_stretched(new_line, old_line, try old_line.find_bytes("Page "), ' ', added)
  } else {
    new_line == old_line
  }

  if is_match { 0 } else { none }
}

// Whether the new line is the old one with `count` marks put in at one place.
fn is_stretched(new_line: [u8], old_line: [u8], at: Size, mark: u8, count: Int) -> Bool {
  require at <= old_line.size, count >= 0

  claim if result and mark == ' ' { unspaced(new_line) == unspaced(old_line) }

  prove if new_line.size == old_line.size + count {
    new_line == new_line[..at] + new_line[at..at + count] + new_line[at + count..]
      and old_line == old_line[..at] + old_line[at..]
  }

  new_line.size == old_line.size + count
    and new_line[..at] == old_line[..at]
    and is_all(new_line[at..at + count], mark)
    and new_line[at + count..] == old_line[at..]
}

fn restored_in_columns(new_line: [u8], old_line: [u8], quantity_width: Int) -> Int? {
  claim if result is not none {
    old_line.has('*') or unspaced(new_line) == unspaced(old_line)
  }

  start = try Size.of(old_line.size - old_columns.amount - gutter - old_columns.quantity)
  (new_end, old_end) = (start + quantity_width, start + old_columns.quantity)
  if new_line[..start] != old_line[..start] { return none }
  if new_line[new_end..new_end + gutter] != old_line[old_end..old_end + gutter] { return none }

  quantities = try restored_in_cell(new_line[start..new_end], old_line[start..old_end])
  amounts = try restored_in_cell(new_line[new_end + gutter..], old_line[old_end + gutter..])
  quantities + amounts
}

// A figure that fits the old cell has to be in it. Only one that doesn't may have been lost.
fn restored_in_cell(new_cell: [u8], old_cell: [u8]) -> Int? {
  require old_cell.size > 0

  claim if result is not none {
    old_cell.has('*') or unspaced(new_cell) == unspaced(old_cell)
  }

  added = new_cell.size - old_cell.size
  if is_stretched(new_cell, old_cell, 0, ' ', added) { return 0 }

  figure = new_cell[new_cell.skip(0, " ")..]
  is_number = figure.all(byte => byte is '0'..='9' | ',' | '.' | '-')
  if is_number and figure.size > old_cell.size and is_all(old_cell, '*') { 1 } else { none }
}

fn is_all(bytes: [u8], mark: u8) -> Bool { bytes.all(byte => byte == mark) }
