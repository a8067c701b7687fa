import ./report
import ./samples { december, from_csv }

// Each word is a region and a branch. A branch that ends in + has a long name.
fn pages_of(branches: Str, page_length: PageLength) -> List<Page> {
  rows = branches.words().map(word => "{word.replace("+", "x".repeat(30))},P,2026-12-01,A,2,0.25\n")
  paginate(contents.totals(report.write(december, from_csv(rows.join("")), 60).pages), page_length)
}

fn letter(row: Row) -> Text {
  match row {
    :heading(_) => "H"
    :repeated_heading(_) => "R"
    :long_name(_) => "n"
    :total(total) => ["T", "t", "b"][total.groups.size]
    :gap => "_"
  }
}

fn sketch(branches: Str, page_length: PageLength) -> Text {
  pages_of(branches, page_length)
    .map(page => page.rows.map(row => letter(row)).join(""))
    .join(" | ")
}

test "a region's total takes its last branch to the next page" {
  expect sketch("N,a N,b N,c N,d", 12) == "Hbbbbt | T"
  expect sketch("N,a N,b N,c N,d N,e", 12) == "Hbbbb | Rbt_T"
}

test "a heading moves to the next page only if its first branch doesn't fit" {
  expect sketch("N,a S,a S,b", 12) == "Hbt_Hb | Rbt_T"
  expect sketch("N,a S,a+ S,b", 12) == "Hbt | Hnbbt | T"
}

test "a branch's two lines stay together" {
  expect sketch("N,a N,b N,c N,d N,e+ N,f", 12) == "Hbbbb | Rnbbt | T"
}

test "a region of one branch isn't split" {
  expect sketch("N,a S,a+", 13) == "Hbt | Hnbt_T"
  expect sketch("N,a S,a+", 14) == "Hbt_Hnbt | T"
}

test "a summary that just fills a page doesn't start another" {
  expect sketch("N,a N,b", each(12, Int.max_value())) == "Hbbt_T"
  expect sketch("N,a N,b N,c", 12) == "Hbbbt | T"
  expect sketch("", 12) == "T"
}

test "a name's length is counted in code points" {
  expect fits_label("é".repeat(30)) and not fits_label("e".repeat(31))
}

test "only the branches are added to what's carried forward" {
  pages = pages_of("N,a S,a S,b", 12)
  expect pages[0].carried_forward == Figures { quantity: 4, cents: 50 }
  expect pages[1].brought_forward == pages[0].carried_forward
}
