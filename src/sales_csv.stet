// Reads a month's sales from CSV.
import csv
import time
import ./sales { Money, Name, Sale, unpadded }

// A sale as it's written in the file. The CSV reader only trims ASCII spaces and tabs.
data SaleRow {
  region: Text,
  branch: Text,
  product: Text,
  date: time.Date,
  invoice: Text,
  quantity: Int,
  amount: Money,
}

SaleRow is csv.Csv

const cell_options = csv.RecordOptions { trim_cells: true }
const cell_padding = ascii_set(" \t")

fn SaleRow.to_sale(self, line: Int) -> Sale {
  Sale {
    region: read_name(@region, "region", line),
    branch: read_name(@branch, "branch", line),
    product: read_name(@product, "product", line),
    date: @date,
    invoice: read_name(@invoice, "invoice", line),
    quantity: @quantity,
    amount: @amount,
  }
}

fn read_name(cell: Str, column: Str, line: Int) -> Name {
  Name.of(unpadded(cell))
    else fail csv.RecordError { column, line, message: "can't be blank or hold control characters" }
}

const digits = ascii_set("0123456789")

// 12.000 may mean twelve thousand, but the CSV reader allows any number of zeros after the cents.
fn has_extra_places(amount: Str) -> Bool {
  amount.cut('.').1 is some(fraction) and fraction.bytes.skip(0, digits) > 2
}

fn read_sale(reader: csv.Reader) -> Sale {
  sale = reader.decode<SaleRow>(cell_options).to_sale(reader.line)
  if has_extra_places(reader.get("amount") else panic("a sale has an amount")) {
    fail csv.RecordError {
      column: "amount",
      line: reader.line,
      message: "must be a number with at most 2 decimal places",
    }
  }

  sale
}

// An amount from outside the file. The CSV reader parses it, so that it takes the same forms as a
// sale's amount. `Money.read` would also accept 1.23E+11, which a spreadsheet may have rounded.
pub data WrittenAmount { amount: Money }

data AmountRow { amount: Money }

AmountRow is csv.Csv

pub WrittenAmount is Shown {
  fn text(self) -> Text { @amount.text() }
}

pub WrittenAmount is FromText {
  misfit = "must be a number with at most 2 decimal places and no commas"

  fn read(text: Str) -> WrittenAmount? {
    if has_extra_places(text) { return none }

    var file = csv.Writer.for_programs(',')
    file.write_row(["amount"])
    file.write_row([text])
    rows = csv.decode<AmountRow>(file.take_text(), ',', cell_options) catch _ { return none }
    WrittenAmount { amount: (try rows.first()).amount }
  }
}

pub data MissingColumn { name: Text }

pub MissingColumn is Shown {
  fn text(self) -> LogLine { "the first line has no column named {@name}" }
}

pub data WrongMonth { line: Int, date: time.Date, month: time.YearMonth }

pub WrongMonth is Shown {
  fn text(self) -> LogLine { "line {@line}: {@date} isn't in {@month}" }
}

pub data CutShort {}

pub CutShort is Shown {
  fn text(self) -> LogLine {
    "the last line has no line break, so the file may be cut short"
  }
}

pub data LineBreakInCell { line: Int }

pub LineBreakInCell is Shown {
  fn text(self) -> LogLine { "a cell holds a line break, on line {@line}" }
}

// A cell of several lines can't be told from two stray quotes with sales between them.
fn refuse_line_breaks(cells: [Text], line: Int) {
  if cells.any(cell => cell.has('\n') or cell.has('\r')) { fail LineBreakInCell { line } }
}

// The CSV reader looks for repeats among the names as they're written, so they're trimmed for it.
fn with_trimmed_header(text: Str) -> Text {
  var header = csv.reader(text, ','), changes = List<csv.Change>()
  if not header.next() { return text }
  for column, name in header.row {
    trimmed = name.trim_chars(cell_padding)
    if trimmed != name { changes.push(:set(header.row_number, column, trimmed)) }
  }

  if changes.is_empty() { return text }
  csv.with_changes(text, csv.Writer.for_programs(','), changes)
}

// The sales in a file, in its order, and the line that each one is on.
pub data Export { sales: List<Sale>, lines: List<Int> } where lines.size == sales.size

pub fn parse(text: Str, month: time.YearMonth) -> Export {
  claim if succeeds {
    every sale in result.sales {
      sale.date.year == month.year and sale.date.month == month.month
    }
  }

  if not text.is_empty() and not text.ends_with("\n") { fail CutShort {} }

  file = with_trimmed_header(text)
  var reader = csv.named_reader(file, ','), sales = List<Sale>(), lines = List<Int>()
  refuse_line_breaks(reader.names, reader.line)

  // Without this, an empty file would pass for a month with no sales.
  for name in csv.column_names<SaleRow>() {
    if not reader.names.has(name) { fail MissingColumn { name } }
  }

  while reader.next() {
    sale = read_sale(reader)

    // This comes second, so that a sale's own cell gets the message that names its column.
    refuse_line_breaks(reader.row, reader.line)
    if sale.date.year != month.year or sale.date.month != month.month {
      fail WrongMonth { line: reader.line, date: sale.date, month }
    }

    sales.push(sale)
    lines.push(reader.line)
  }

  Export { sales, lines }
}
