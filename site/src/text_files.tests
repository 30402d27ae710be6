import codec

fn from_hex(digits: Str) -> List<u8> { codec.from_hex(digits) else panic("it's hex") }

test "a text comes back from UTF-8, and from UTF-16 in either order" (words: Text) {
  text = "A {words.replace("\0", "")}"
  var units = List<u16>(), little = List<u8>(), big = List<u8>()
  units.extend_utf16("\u{feff}{text}")
  for unit in units {
    little.put_le16(unit)
    big.put_be16(unit)
  }

  expect decode(text) == text and decode("\u{feff}{text}") == text
  expect decode(little) == text and decode(big) == text
}

// The answers are those of Python's cp1252.
test "a file that isn't UTF-8 is read as Windows-1252" {
  expect decode(from_hex("8082838485868788898a8b8c8e9192939495969798999a9b9c9e9f"))
    == "€‚ƒ„…†‡ˆ‰Š‹ŒŽ‘’“”•–—˜™š›œžŸ"
  expect decode(from_hex("bf41f16f3f0d0a09a153ed2c20ff21")) == "¿Año?\r\n\t¡Sí, ÿ!"
}

test "an empty file is refused, even with a byte order mark" {
  expect decode(from_hex(each("", "efbbbf", "fffe", "feff"))) is none
}

test "a PDF is refused, though it has no zero and isn't UTF-8" {
  expect decode(concat([each("", "\r\n", "\u{feff}"), "%PDF-1.7\n%", from_hex("e2e3cfd3")])) is none
}

test "a picture is refused by its first bytes" {
  png = "89504e470d0a1a0a"
  jpeg = "ffd8ffe0"
  gif = "474946383961f401f401"
  bitmap = "424d3a0000000000"
  webp = "52494646da0a000057454250"
  expect decode(from_hex(each(png, jpeg, gif, bitmap, webp))) is none
}

test "UTF-32 is refused, and so is UTF-16 that has no mark or is cut short" {
  expect decode(from_hex(each("fffe000041000000", "41004200", "fffe410042"))) is none
}

test "no file makes it panic" (bytes: List<u8>) {
  _ = decode(concat([from_hex(each("", "fffe", "feff")), bytes]))
}
