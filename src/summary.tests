import ./legacy { Legacy }
import ./samples { Sample, ShortPage, december }

test "printed pages fit, strand no heading and carry forward" (
  drawn: List<Sample>,
  page_length: ShortPage,
) {
  written = write(report.write(december, samples.of_any_size(drawn), page_length))
  pages = written.text.split('\u{c}').map(page => page.lines())
  expect pages.size == written.page_count
  for at, lines in pages {
    // Only a line with figures is as wide as the rule below it, and ends in cents.
    foot = lines[lines.size - 3]
    expect lines.size <= page_length
    expect foot.char_count() == lines[lines.size - 2].size and foot[foot.size - 3] == '.'
    if pages.get(at + 1) is some(next) {
      expect lines[lines.size - 1].replace("Carried forward", "Brought forward") == next[4]
    }
  }
}

test "the extractor refuses a summary" (drawn: List<Sample>, page_length: ShortPage) {
  text = write(report.write(december, samples.small(drawn), page_length)).text
  expect Legacy.extract(text) fails legacy.Unreadable {
    reason: "page 1: the page's title or number is wrong",
  }
}
