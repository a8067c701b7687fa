// Compares a new report with the old printer's. It knows nothing of how the new one was laid out.

// A line is none if its report has ended.
pub data Mismatch { line: Int, new_line: Text?, old_line: Text? }

pub Mismatch is Shown {
  fn text(self) -> LogLine {
    (ours, theirs) = (@new_line else "missing", @old_line else "missing")
    "line {@line} of the report is {ours}, but the old printer's is {theirs}"
  }
}

// Returns how many figures the new report shows where the old one has asterisks. If there are any,
// the two may also differ in their spacing and the length of their rules, but in nothing else.
pub fn restored_figures(new_report: Str, old_report: Str) -> Int {
  claim (succeeds and result == 0) == (new_report == old_report)

  if new_report == old_report { return 0 }

  new_lines = new_report.split('\n').list()
  old_lines = old_report.split('\n').list()
  var restored = 0, first_changed: Int? = none
  for at in 0..max(new_lines.size, old_lines.size) {
    (some(new_line), some(old_line)) =
      (new_lines.get(at), old_lines.get(at)) else fail mismatch(at, new_lines, old_lines)
    if new_line == old_line { continue }

    if first_changed is none { first_changed = at }
    restored += restored_in_line(new_line, old_line) else fail mismatch(at, new_lines, old_lines)
  }

  if restored == 0 {
    fail mismatch(
      first_changed else panic("different reports differ in a line"),
      new_lines,
      old_lines,
    )
  }

  restored
}

fn mismatch(at: Int, new_lines: [Str], old_lines: [Str]) -> Mismatch {
  Mismatch { line: at + 1, new_line: new_lines.get(at), old_line: old_lines.get(at) }
}

// Returns none if wider columns don't explain how the lines differ.
fn restored_in_line(new_line: Str, old_line: Str) -> Int? {
  if is_run_of(new_line, '-') and is_run_of(old_line, '-') { return 0 }

  (new_words, old_words) = (words(new_line), words(old_line))
  if new_words.size != old_words.size { return none }

  var restored = 0
  for at, old_word in old_words {
    if old_word == new_words[at] { continue }
    is_figure = at >= old_words.size - 2
    if not (is_figure and is_run_of(old_word, '*')) { return none }
    restored += 1
  }

  restored
}

// This splits only at spaces, so that a form feed is compared too.
fn words(line: Str) -> List<Str> { line.split(' ').filter(word => not word.is_empty()) }

fn is_run_of(text: Str, mark: u8) -> Bool { text.size > 0 and text.bytes.all(byte => byte == mark) }
