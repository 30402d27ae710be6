// Reads a .txt file, in any of the encodings that a phone or Windows saves one in.

// What Windows-1252 has for the bytes from 0x80 to 0x9f. Any other byte is its character's number.
const windows_signs: List<Char> =
  "€\u{81}‚ƒ„…†‡ˆ‰Š‹Œ\u{8d}Ž\u{8f}\u{90}‘’“”•–—˜™š›œ\u{9d}žŸ".chars.list()

// How a PNG, a JPEG and a GIF begin.
const picture_marks: List<List<u8>> = [
  [0x89, 'P', 'N', 'G'],
  [0xff, 0xd8, 0xff],
  ['G', 'I', 'F', '8'],
]

// Returns none for an empty file, or one of another kind, such as a PDF.
pub fn decode(bytes: [u8]) -> Text? {
  text = match bytes {
    [0xff, 0xfe, ..] => try from_utf16(bytes[2..], is_big_endian: false)
    [0xfe, 0xff, ..] => try from_utf16(bytes[2..], is_big_endian: true)
    else => try from_utf8_or_windows_1252(bytes.strip_prefix("\u{feff}") else bytes)
  }

  // Text has no zeros, and nearly every other kind of file does.
  if text.is_empty() or text.has('\0') or text.trim().starts_with("%PDF") { return none }

  text
}

fn from_utf16(bytes: [u8], is_big_endian: Bool) -> Text? {
  var units = List<u16>()
  for at in 0..bytes.size by 2 {
    units.push(try if is_big_endian { bytes.be16(at) } else { bytes.le16(at) })
  }

  Text.from_utf16(units)
}

fn from_utf8_or_windows_1252(bytes: [u8]) -> Text? {
  if bytes.utf8() is some(text) { return Text(text) }
  if picture_marks.any(mark => bytes.starts_with(mark)) { return none }

  var text = ""
  for byte in bytes {
    text.push_char(if byte is 0x80..=0x9f { windows_signs[byte - 0x80] } else { Char(byte) })
  }

  text
}
