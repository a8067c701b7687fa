import ./ledger { WrittenAmount }
import ./samples { Sample, december, from_csv }

test "columns are found by name, and cells are trimmed" {
  text = """
    amount, quantity,note,invoice,date,product,branch,region
    -0.05,-1,refund,A-1 ,2026-12-31,"Bolts, 6 mm", Leeds,North

    """
  expected = Sale {
    region: "North",
    branch: "Leeds",
    product: "Bolts, 6 mm",
    date: december.last_day(),
    invoice: "A-1",
    quantity: -1,
    amount: -0.05,
  }

  expect parse(text, december).sales == [expected]
}

fn csv_row(sale: Sale) -> Text {
  names = [sale.region, sale.branch, sale.product].map(name => quoted(name)).join(",")
  "{names},{sale.date},{quoted(sale.invoice)},{sale.quantity},{sale.amount.text()}\n"
}

fn quoted(name: Str) -> Text { "\"{name.replace("\"", "\"\"")}\"" }

// Every later proof and check starts from what was read, so none would miss a sale that's lost
// here.
test "each row is read as one sale, even if it repeats" (drawn: List<Sample>, odd: Sale) {
  written = samples.of_any_size(drawn) + [Sale { ..odd, date: december.last_day() }]
  expect from_csv(written.map(sale => csv_row(sale)).join("")) == written
}

// What may be typed in a column that's ignored, and whether it's a whole cell with no line break.
table Note        | text: Str          | is_whole: Bool {
  empty           | ""                 | true
  quoted          | `"6"" wide, rush"` | true
  ditto           | `"`                | false
  opened          | `"a`               | false
  closed          | `a"`               | false
  carriage_return | "\"a\rb\""         | false
}

// The header is line 1, and each sale's invoice is the number of its line.
test "each line after the header is blank or one sale, or else the file is refused" (
  first: Note,
  drawn: List<Note?>,
) {
  (column, ending, later) = (each(0, 4, 7), each("\n", "\r\n"), drawn.first_items(4))
  var text = with_cell(samples.header.trim(), column, first.text) + ending, filled = List<Int>()
  for at, note in later {
    if note is some(typed) {
      text.add(with_cell("N,B,P,2026-12-01,{at + 2},1,1", column, typed.text))
      filled.push(at + 2)
    }

    text.add(ending)
  }

  export = parse(text, december) catch _ {
    expect not first.is_whole or later.any(note => note?.is_whole == false)
    return
  }

  expect export.sales.map(sale => sale.invoice.to_int() else 0) == filled and export.lines == filled
  expect first.is_whole and later.all(note => note?.is_whole != false)
}

fn with_cell(line: Str, column: Int, cell: Str) -> Text {
  var cells = line.split(',').list()
  cells.insert(column, cell)
  cells.join(",")
}

test "a line break in the header or an ignored cell is refused, at the line where its row starts" {
  (header, row) = (samples.header.trim(), "N,B,P,2026-12-01,A,1,1")
  cell = quoted("two{each("\n", "\r\n", "\r")}lines")
  expect parse("\n{header},{cell}\n", december) fails :line_break_in_cell(2)
  expect parse(
    "{header},{each("note", "")}\n{row},\n\n{row},{cell}\n",
    december,
  ) fails :line_break_in_cell(4)
}

test "a file is refused wherever a line is cut, whichever column is last" (drawn: List<Sample>) {
  (turn, ending) = (each(0..7), each(csv.LineEnding.all))
  written = samples.small(drawn).first_items(2).map(sale => csv_row(sale))
  var file = ""
  for row in csv.rows(samples.header + written.join(""), ',') {
    csv.add_exact_row(edit file, row[turn..] + row[..turn], ',', ending)
  }

  for size in 0..=file.size {
    kept = file.first_bytes(size)
    is_read = {
      _ = parse(kept, december)
      true
    } catch _ {
      false
    }

    expect is_read == kept.ends_with(ending.text())
  }
}

test "a month may have no sales, but its file needs a header" {
  expect from_csv("").is_empty()
  expect parse("", december) fails :missing_column("region")
  expect parse("region,branch\n", december) fails :missing_column("product")
  expect parse(samples.header.replace("amount", "amount\u{c}"), december) fails :missing_column(
    "amount"
  )
}

test "a header may not repeat a name, but may have several columns with none" {
  header = samples.header.trim()
  row = "N,B,P,2026-12-01,A,1,1,2,3\n"
  expect parse("{header},note,{each("amount", "note")}\n{row}", december) fails csv.ParseError {
    kind: :duplicate_column,
    ..,
  }

  expect parse("{header},,\n{row}", december).sales == from_csv("N,B,P,2026-12-01,A,1,1")
}

table ColumnName | text: Str {
  unnamed        | ""
  note           | "note"
  memo           | "memo"
  amount         | "amount"
}

table Margin | text: Str {
  narrow     | ""
  space      | " "
  wide       | "\t "
}

test "a header is refused just if it repeats a name, however its names are padded or quoted" (
  drawn: List<(Margin, ColumnName, Margin)>,
  margin: Margin,
) {
  (start, sale_count, is_quoted) = (each("", "\u{feff}\r\n"), each(0, 1), each(false, true))
  added = drawn.first_items(4)
  cells = samples.header.trim().split(',').map(name => "{margin.text}{name}")
    + added.map(((before, name, after)) => "{before.text}{name.text}{after.text}")
  header = cells.map(cell => if is_quoted { quoted(cell) } else { cell }).join(",")
  row = "N,B,P,2026-12-01,A,1,1"
  text = "{start}{header}\n" + "{row}{",2".repeat(added.size)}\n".repeat(sale_count)

  header_line = start.count("\n") + 1
  names = added.map(column => column.1).filter(name => name != :unnamed) + [ColumnName.amount]
  if Set.of(names).size < names.size {
    expect parse(text, december) fails csv.ParseError { kind: :duplicate_column, line }
      and line == header_line
  } else {
    expect parse(text, december) == Export {
      sales: from_csv(row.repeat(sale_count)),
      lines: List.filled(sale_count, header_line + 1),
    }
  }
}

test "a row that could be misread is refused" {
  row = each("N,B,P,2026-12-01,A,1,1,234.50", "N,B,P,2026-12-01,A,1", "N,B,P,2026-12-01,\"A,1,1")
  expect from_csv("{row}\nN,B,P,2026-12-01,B,1,1\n") fails csv.ParseError { line: 2, .. }
}

test "a sale from another month is refused" {
  date = each("2026-11-30", "2027-01-01", "2025-12-15")
  expect from_csv("N,B,P,{date},A,1,1") fails :wrong_month(2, _, _)
}

test "a name that would break the layout is refused" {
  name = each("", " ", "a\nb", "a\u{c}b", "a\tb", "a\u{85}b", "a\u{2028}b", "a\u{200e}")
  expect from_csv("N,\"{name}\",P,2026-12-01,A,1,1") fails csv.RecordError { column: "branch", .. }
}

// A tab, each of Unicode's spaces, the zero-width space, the word joiner and the byte-order mark.
const unseen = "\t \u{a0}\u{1680}\u{2000}\u{2001}\u{2002}\u{2003}\u{2004}\u{2005}\u{2006}\u{2007}"
  + "\u{2008}\u{2009}\u{200a}\u{202f}\u{205f}\u{3000}\u{200b}\u{2060}\u{feff}"

fn padding(picks: [u8]) -> Text {
  chars = unseen.char_list()
  picks.map(pick => "{chars[Int(pick) % chars.size]}").join("")
}

test "what can't be seen around a name never makes it another name" (
  drawn: Sample,
  before: List<u8>,
  after: List<u8>,
) {
  sale = samples.of_any_size([drawn])[0]
  names = [sale.region, sale.branch, sale.product, sale.invoice]
  cells = names.map(name => quoted(padding(before) + name + padding(after)))
  row = "{cells[..3].join(",")},{sale.date},{cells[3]},{sale.quantity},{sale.amount.text()}"
  expect from_csv(row) == [sale]
}

test "a name with nothing to see is refused" (before: List<u8>, after: List<u8>) {
  (column, cell) = each(("region", "N"), ("branch", "B"), ("product", "P"), ("invoice", "A"))
  name = padding(before) + each("", "\u{200d}", "\u{ad}", "\u{3164}") + padding(after)
  _ = from_csv("N,B,P,2026-12-01,A,1,1".replace(cell, name)) catch csv.RecordError(refusal) {
    expect refusal.column == column and refusal.line == 2
    return
  }

  panic("a blank {column} was accepted")
}

test "the spaces inside a name are kept, and so is a mark that shapes its last letter" {
  name = each("Le\u{a0}Mans", "a  b", "കണ്ണൂര്\u{200d}", "\u{2764}\u{fe0f}")
  expect from_csv("N,{name},P,2026-12-01,A,1,1")[0].branch == name
}

test "a quantity may have any number of zeros after its point, though an amount may not" {
  expect from_csv("N,B,P,2026-12-01,A,1.0000,1")[0].quantity == 1
  expect from_csv("N,B,P,2026-12-01,A,1,1.0000") fails csv.RecordError { column: "amount", .. }
}

test "an amount is never rounded" {
  amount = each("1.005", "92233720368547758.08", "", "ten")
  expect from_csv("N,B,P,2026-12-01,A,1,{amount}") fails csv.RecordError { column: "amount", .. }
}

type Digit = Int where 0 <= it <= 9

test "an amount is read to the cent if it has at most two places, and is otherwise refused" (
  whole: u32?,
  drawn: List<Digit>,
  margin: Margin,
) {
  (sign, exponent) = (each("", "+", "-"), each("", "E-0"))
  places = drawn.first_items(3).map(digit => "{digit}").join("") + "0".repeat(each(0..=3))
  if whole is none and places.is_empty() { return }

  before_point = whole.map(number => "{number}") else ""
  text = "{margin.text}{sign}{before_point}.{places}{exponent}{margin.text}"
  row = "N,B,P,2026-12-01,A,1,{text}"
  if places.size > 2 {
    expect from_csv(row) fails csv.RecordError { column: "amount", line: 2, .. }
    expect WrittenAmount.read(text) is none
  } else {
    cents = "{sign}{before_point}{places.pad_end(2, '0')}".to_int()
    expect from_csv(row)[0].amount.units == cents
    expect WrittenAmount.read(text)?.amount.units == cents
  }
}

test "an amount outside the file is read just as a sale's is" (picks: List<u8>) {
  pieces = ["1", "0", "25", ".", "-", "+", "e", "E-", " ", ",", "\"", "\n", "92233720368547758"]
  text = picks.first_items(5).map(pick => pieces[Int(pick) % pieces.size]).join("")
  read = from_csv("N,B,P,2026-12-01,A,1,{quoted(text)}") catch _ { List<Sale>() }
  expect WrittenAmount.read(text)?.amount == read.first()?.amount
}
