// What the pages of a report, an excerpt and a summary have in common.
part proofs/frame

import time
import ./sales { is_one_line }

pub const form_feed = "\u{c}"

// What a text calls itself, in each page's title and in its last line. The extractor only reads one
// that calls itself a report.
pub table Kind | word: Str {
  report       | "REPORT"
  excerpt      | "EXCERPT"
  summary      | "SUMMARY"
}

pub spec fn is_title(line: [u8], kind: Kind) -> Bool {
  match kind {
    :report => line.starts_with("SALES REPORT FOR ")
    :excerpt => line.starts_with("SALES EXCERPT FOR ")
    :summary => line.starts_with("SALES SUMMARY FOR ")
  }
}

pub spec fn is_last_line(line: [u8], kind: Kind) -> Bool {
  match kind {
    :report => line == "END OF REPORT"
    :excerpt => line == "END OF EXCERPT"
    :summary => line == "END OF SUMMARY"
  }
}

pub fn Kind.title_line(self, month: time.YearMonth, page_number: Int, page_width: Int) -> Text {
  claim is_title(result, self) and is_one_line(result)

  title = "SALES {@word} FOR {month}"
  title + "Page {page_number}".pad_start(page_width - title.size)
}

pub fn Kind.last_line(self) -> Text {
  claim is_last_line(result, self) and is_one_line(result)

  "END OF {@word}"
}

// The lines of each page of a text. A form feed ends a page, and a line feed ends a line.
pub spec fn printed_pages(text: [u8]) -> [[[u8]]] {
  text.parts('\u{c}').map(sheet => lines_on(sheet))
}

spec fn lines_on(sheet: [u8]) -> [[u8]] {
  lines = sheet.parts('\n')
  if lines[lines.size - 1].is_empty() { lines[..lines.size - 1] } else { lines }
}

// Whether a page's last line and the next one's fifth differ only in their first word.
pub spec fn carries_to(lines: [[u8]], next: [[u8]]) -> Bool {
  foot = lines.last() else return false
  foot.starts_with("Carried forward")
    and next.size > 4
    and next[4] == "Brought forward" + foot[15..]
}

pub fn page_text(lines: [Text]) -> Text {
  proved require every line in lines { is_one_line(line) }

  claim lines_on(result) == lines and not result.has('\u{c}')

  var text = ""
  for at, line in lines {
    // Each line that's added is one more line of the text, since none holds a line feed.
    invariant text.bytes.parts('\n') == lines[..at] + [""]

    proof adds_line(text, line, lines[..at])
    text.add(line)
    text.push('\n')
  }

  text
}
