import ./samples { from_csv }

// The first branch takes seven rows. The second needs a gap and four more to start.
const two_branches = """
  North,Leeds,Bolts,2026-12-01,A-1,1200,1234.50
  North,Leeds,Bolts,2026-12-09,A-2,-1,-0.05
  North,York,Nuts,2026-12-02,B-1,3,7.00
  """

fn pages_of(page_length: PageLength, rows: Str = two_branches) -> List<Page> {
  paginate(outline.blocks(from_csv(rows)), page_length)
}

fn letter(row: Row) -> Text {
  match row {
    :heading(_) => "H"
    :repeated_heading(_) => "R"
    :sale(_) => "s"
    :subtotal(_, _) => "t"
    :grand_total(_) => "T"
    :gap => "_"
  }
}

fn letters(pages: [Page]) -> Text {
  pages.map(page => page.rows.map(row => letter(row)).join("")).join(" | ")
}

fn sketch(page_length: PageLength, rows: Str = two_branches) -> Text {
  letters(pages_of(page_length, rows))
}

test "a product's subtotal takes its last sale to the next page" {
  expect sketch(12, "N,B,P,2026-12-01,A,1,1\n".repeat(3)) == "HHHss | RRRst | RRtt | T"
}

test "each page repeats the headings of the groups that are still open" {
  expect sketch(12) == "HHHsst | RRt | RHHst | RRtt | T"
}

test "headings move to the next page only if their sale doesn't fit" {
  expect sketch(17) == "HHHsstt | RHHsttt_T"
  expect sketch(18) == "HHHsstt_HHst | RRtt_T"
}

test "a report that just fills a page doesn't start another" {
  expect sketch(21) == "HHHsstt_HHsttt | T"
  expect sketch(each(22, Int.max_value())) == "HHHsstt_HHsttt_T"
}

test "the figures of the sales so far are carried forward" {
  pages = pages_of(17)
  expect pages[0].carried_forward == Figures { quantity: 1199, cents: 123_445 }
  expect pages[1].carried_forward == Figures { quantity: 1202, cents: 124_145 }
}

test "pages that are cut at a total lose what's below it, and keep their breaks" {
  (page_length, to_region, to_branch) = each(
    (22, "HHHsstt_HHsttt", "HHHsstt_HHstt"),
    (21, "HHHsstt_HHsttt", "HHHsstt_HHstt"),
    (18, "HHHsstt_HHst | RRtt", "HHHsstt_HHst | RRt"),
    (12, "HHHsst | RRt | RHHst | RRtt", "HHHsst | RRt | RHHst | RRt"),
  )
  expect letters(up_to_total(pages_of(page_length), :region)) == to_region
  expect letters(up_to_total(pages_of(page_length), :branch)) == to_branch
}

test "a repeated heading goes with the total that it was repeated for" {
  expect sketch(19) == "HHHsstt_HHstt | Rt_T"
  expect letters(up_to_total(pages_of(19), :region)) == "HHHsstt_HHstt | Rt"
  expect letters(up_to_total(pages_of(19), :branch)) == "HHHsstt_HHstt"
}
