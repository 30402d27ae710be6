fn forms(text: Str) -> List<Text> { read(text).tokens.map(token => token.form) }

expect forms("Don’t STOP, María's well-known dogs' friend!")
  == ["don't", "stop", "maría's", "well", "known", "dogs", "friend"]

expect forms("In 1999 the 3rd MP3 cost $4.50") == ["in", "the", "cost"]
expect forms("'Yes,' she said—'no.'") == ["yes", "she", "said", "no"]
expect forms("I think i’m in") == ["I", "think", "I'm", "in"]
expect forms("* * * 12") == []

// Text from a PDF may have ligatures, and accents that are separate from their letters.
expect forms("ﬁsh cafe\u{301}") == ["fish", "café"]

expect with_apostrophes("don`t don‘t rock`n‘roll José`s cafe\u{301}‘s l`été")
  == "don't don't rock'n'roll José's cafe\u{301}'s l'été"

test "a backtick or an opening quote is left alone unless a letter is on each side" {
  text = each("`", "‘know’", "said ‘no", "dogs` ", "a``b", "1990`s", "a`1", "said,‘no’", "end‘")
  expect with_apostrophes(text) == text
}

table Sign | text: Str | is_letter: Bool {
  letter   | "a"       | true
  accented | "é"       | true
  digit    | "1"       | false
  space    | " "       | false
  backtick | "`"       | false
  opening  | "‘"       | false
  closing  | "’"       | false
}

test "mending changes each such sign between two letters, and nothing else" (signs: List<Sign>) {
  var expected = ""
  for at, sign in signs {
    is_between = 0 < at < signs.size - 1 and signs[at - 1].is_letter and signs[at + 1].is_letter
    expected.add(if is_between and sign is :backtick | :opening { "'" } else { sign.text })
  }

  expect with_apostrophes(signs.map(sign => sign.text).join("")) == expected
}

test "punctuation stays with the word that it touches" {
  line = read(`He said - "Go!" 12`)
  expect line.tokens[2]
    == Token { gap: " - ", opening: `"`, spelling: "Go", closing: `!"`, form: "go" }
  expect line.ending == " 12"
}

test "nothing that was written is lost" (text: Text) {
  line = read(text)
  written = line.tokens.map(token => token.gap + token.opening + token.spelling + token.closing)
  expect written.join("") + line.ending == text
}

test "every way of writing an English letter has the plain letter's form" {
  var strays = "", tried = 0
  for code in 0x80..0x20000 {
    letter = Char.of(code) else continue
    if not unicode.is_letter(letter) { continue }
    plain = unicode.nfkc("{letter}")
    if not plain.is_ascii() { continue }

    tried += 1
    if forms("{letter}x") != forms("{plain}x") { strays.add("{letter}") }
  }

  expect strays.char_count() == 0 and tried > 700
}

test "a word that she types has the form that it would have in a text" {
  expect read_typed(each(" Give ", "GIVE", "\u{a0}give.", "“give”")) == :form("give")
  expect read_typed(each("Don’t", "don`t")) == :form("don't") and read_typed("i") == :form("I")
}

test "nothing, a number and several words aren't a word" {
  expect read_typed("") == :nothing and read_typed(" \u{a0}") == :nothing
  for text in ["42", "3.5", "3rd", "give 2", "?"] { expect read_typed(text) == :not_a_word }
  for text in ["give up", "go,went", "well-known"] { expect read_typed(text) == :several }
}
