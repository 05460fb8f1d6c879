// The two encodings that a sheet may be in: UTF-8 and Windows-1252.

// What Windows-1252 has from 0x80 to 0x9f, where Latin-1 has control characters. The five that it
// leaves undefined stay as they are.
const windows_letters: List<Char> =
  "€\u{81}‚ƒ„…†‡ˆ‰Š‹Œ\u{8d}Ž\u{8f}\u{90}‘’“”•–—˜™š›œ\u{9d}žŸ".char_list()

pub fn as_windows_1252(latin_1: Char) -> Char {
  windows_letters.get(Int(latin_1) - 0x80) else latin_1
}

// A spreadsheet may not write UTF-8. Any byte that isn't is read as Windows-1252.
pub fn decode(bytes: [u8]) -> Text {
  var text = "", at = 0
  while at < bytes.size {
    (letter, size) = bytes.decode_char(at) else (as_windows_1252(Char(bytes[at])), 1)
    text.push_char(letter)
    at += size
  }

  text
}
