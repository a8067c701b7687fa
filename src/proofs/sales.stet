part of sales

// A name is checked by its characters, and a report is split by its bytes.
pub proof fn name_is_one_line(name: Name) {
  claim is_one_line(name.bytes)

  spec chars = name.char_list()
  prove every c in chars { Int(c) >= ' ' }
  prove chars.map(c => Int(u32(c))) == utf8_chars(name)
  prove every c in utf8_chars(name) { c >= ' ' }
  prove every at in 0..name.size { name[at] >= ' ' } by {
    if name[at] < ' ' { ascii_byte_is_a_char(name.bytes, at) }
  }
}

proof fn ascii_byte_is_a_char(text: [u8], at: Int) {
  require is_utf8(text), 0 <= at < text.size, text[at] < 128
  claim utf8_chars(text).has(Int(text[at]))

  utf8_chars_cut(text, at)
}
