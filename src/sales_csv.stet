// Reads a month's sales from CSV. The rules on the whole file come first, and then those on the
// header, on a row and on an amount.
import csv
import time
import ./sales { Money, Name, Sale, unpadded }

// The sales in a file, in its order, and the line that each one is on.
pub data Export { sales: List<Sale>, lines: List<Int> } where lines.size == sales.size

// What's wrong with a file, where the csv library has no error for it.
pub type Fault =
  | cut_short
  | missing_column(name: Text)
  | line_break_in_cell(line: Int)
  | wrong_month(line: Int, date: time.Date, month: time.YearMonth)

pub Fault is Shown {
  fn text(self) -> LogLine {
    match self {
      :cut_short => "the last line has no line break, so the file may be cut short"
      :missing_column(name) => "the first line has no column named {name}"
      :line_break_in_cell(line) => "a cell holds a line break, on line {line}"
      :wrong_month(line, date, month) => "line {line}: {date} isn't in {month}"
    }
  }
}

// The library trims a row's cells of ASCII spaces and tabs, but not the header's.
const cell_options = csv.RecordOptions { trim_cells: true }
const cell_padding = ascii_set(" \t")

pub fn parse(text: Str, month: time.YearMonth) -> Export {
  claim if succeeds {
    every sale in result.sales {
      sale.date.year == month.year and sale.date.month == month.month
    }
  }

  if not text.is_empty() and not text.ends_with("\n") { fail Fault.cut_short }

  file = with_trimmed_header(text)
  var reader = csv.named_reader(file, ','), sales = List<Sale>(), lines = List<Int>()
  check_header(reader)
  while reader.next() {
    sales.push(read_sale(reader, month))
    lines.push(reader.line)
  }

  Export { sales, lines }
}

// A cell of several lines can't be told from two stray quotes with sales between them.
fn refuse_line_breaks(cells: [Text], line: Int) {
  if cells.any(cell => cell.has('\n') or cell.has('\r')) { fail Fault.line_break_in_cell(line) }
}

// The library refuses a header that repeats a name, but compares the names as they're written.
fn with_trimmed_header(text: Str) -> Text {
  var header = csv.reader(text, ','), changes = List<csv.Change>()
  if not header.next() { return text }
  for column, name in header.row {
    trimmed = name.trim_chars(cell_padding)
    if trimmed != name { changes.push(:set(header.row_number, column, trimmed)) }
  }

  if changes.is_empty() { return text }
  csv.with_changes(text, csv.Writer.for_programs(','), changes)
}

fn check_header(reader: csv.Reader) {
  refuse_line_breaks(reader.names, reader.line)

  // Without this, an empty file would pass for a month with no sales.
  for name in csv.column_names<SaleRow>() {
    if not reader.names.has(name) { fail Fault.missing_column(name) }
  }
}

// A sale as it's written in the file.
data SaleRow {
  region: Text,
  branch: Text,
  product: Text,
  date: time.Date,
  invoice: Text,
  quantity: Int,
  amount: Money,
}

SaleRow is csv.Csv

fn read_sale(reader: csv.Reader, month: time.YearMonth) -> Sale {
  (row, line) = (reader.decode<SaleRow>(cell_options), reader.line)
  sale = Sale {
    region: read_name(row.region, "region", line),
    branch: read_name(row.branch, "branch", line),
    product: read_name(row.product, "product", line),
    date: row.date,
    invoice: read_name(row.invoice, "invoice", line),
    quantity: row.quantity,
    amount: row.amount,
  }

  check_amount(reader.get("amount") else panic("a sale has an amount"), line)

  // This comes after those, so that a sale's own cell gets the message that names its column.
  refuse_line_breaks(reader.row, line)
  if sale.date.year != month.year or sale.date.month != month.month {
    fail Fault.wrong_month(line, sale.date, month)
  }

  sale
}

fn read_name(cell: Str, column: Str, line: Int) -> Name {
  Name.of(unpadded(cell))
    else fail csv.RecordError { column, line, message: "can't be blank or hold control characters" }
}

const digits = ascii_set("0123456789")

// An amount is whatever the library reads as Money, with one more rule. It allows any number of
// zeros after the cents, but 12.000 may mean twelve thousand.
fn has_extra_places(amount: Str) -> Bool {
  amount.cut('.').1 is some(fraction) and fraction.bytes.skip(0, digits) > 2
}

fn check_amount(cell: Str, line: Int) {
  if has_extra_places(cell) {
    fail csv.RecordError {
      column: "amount",
      line,
      message: "must be a number with at most 2 decimal places",
    }
  }
}

data AmountRow { amount: Money }

AmountRow is csv.Csv

// Reads an amount from outside the file, as a file of one cell, so that it takes the same forms as
// a sale's. `Money.read` would also accept 1.23E+11, which a spreadsheet may have rounded.
pub fn parse_amount(text: Str) -> Money? {
  if has_extra_places(text) { return none }

  var file = csv.Writer.for_programs(',')
  file.write_row(["amount"])
  file.write_row([text])
  rows = csv.decode<AmountRow>(file.take_text(), ',', cell_options) catch _ { return none }
  rows.first()?.amount
}
