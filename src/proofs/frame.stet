part of frame

proof fn adds_line(text: [u8], line: [u8], lines: [[u8]]) {
  require text.parts('\n') == lines + [""], is_one_line(line)
  claim (text + line + "\n").parts('\n') == lines + [line, ""]

  if text.size > 0 {
    spec above = text[..text.size - 1]
    prove text == above + "\n"
    parts_join(above, '\n', line + "\n")  // The lines above the last line feed are unchanged.
  }
}

// What paging proves of the pages is also true of the lines that show them.
pub proof fn text_keeps_the_rules<L: Layout>(
  text: [u8],
  kind: Kind,
  pages: [Page<L.Row>],
  layout: L,
  page_length: Int,
) {
  require shows_pages(text, kind, pages, layout), are_sound<L>(pages, page_length)
  claim keeps_the_rules<L>(text, page_length)
}
