// Cuts a paragraph into words, and keeps the punctuation and the spaces with the words around them.
//
// Pages are measured in these words and break by this punctuation. So where `read` cuts is frozen,
// as page_breaks.stet is. Only a word's `form` is free to change.
import unicode

// One word where it stands in a text. Its four parts, in order, are what was written.
pub data Token {
  // Spaces, and anything that stands between spaces and isn't a word, such as a number or a dash.
  gap: Text = "",
  // The punctuation that touches the word, and has to stay on the same line as it.
  opening: Text = "",
  spelling: Text,
  closing: Text = "",
  // The spelling as it's compared: in lower case, and with a plain apostrophe.
  form: Text,
}

// `ending` is whatever follows the last word, which is all of a paragraph that has no words.
pub data Line { tokens: List<Token> = [], ending: Text = "" }

// What she typed when she was asked for one word.
pub type Typed = nothing | not_a_word | several | form(Text)

pub fn Token.written_size(self) -> Int {
  @gap.size + @opening.size + @spelling.size + @closing.size
}

fn form_of(spelling: Str) -> Text {
  lower = if spelling.is_ascii() {
    spelling.lower_ascii()
  } else {
    // A styled capital such as 𝐑 has no lower case until it's been made plain.
    unicode.nfkc(unicode.lower(spelling.replace("’", "'").replace("´", "'"))).lower_ascii()
  }

  // Forms are shown to a learner, who shouldn't be taught to write "i".
  if lower == "i" or lower.starts_with("i'") { "I{lower[1..]}" } else { lower }
}

pub fn read(paragraph: Str) -> Line {
  var line = Line {}, rest = paragraph
  while not rest.is_empty() {
    (between, from_run) = unicode.split_prefix_where(rest, c => not is_in_run(c))
    run = first_run(from_run)
    rest = from_run[run.size..]
    line.ending.add(between)
    if is_word(run) { line.add_word(run) } else { line.ending.add(run) }
  }

  line.close_last_word()
  line
}

pub fn read_typed(text: Str) -> Typed {
  if unicode.trim(text).is_empty() { return :nothing }

  found = read(with_apostrophes(text)).tokens
  if found.size > 1 { return :several }
  if found.is_empty() or not is_word(text) { return :not_a_word }

  :form(found[0].form)
}

fn Line.add_word(edit self, spelling: Str) {
  @close_last_word()
  (gap, opening) = unicode.split_suffix_where(@ending, c => c != ' ')
  @tokens.push(Token { gap, opening, spelling, form: form_of(spelling) })
  @ending = ""
}

fn Line.close_last_word(edit self) {
  if @tokens.is_empty() { return }

  (closing, rest) = unicode.split_prefix_where(@ending, c => c != ' ')
  @tokens[@tokens.size - 1].closing = closing
  @ending = Text(rest)
}

// Returns the letters and digits at the start of `text`, with any apostrophes that are between
// them.
fn first_run(text: Str) -> Str {
  var rest = unicode.split_prefix_where(text, is_in_run).1
  loop {
    after =
      rest.strip_prefix("'") else rest.strip_prefix("’") else rest.strip_prefix("´") else break
    (more, remainder) = unicode.split_prefix_where(after, is_in_run)
    if more.is_empty() { break }
    rest = remainder
  }

  text[..text.size - rest.size]
}

// Puts an apostrophe in place of each backtick or opening quote that's between two letters.
//
// That joins two words into one, which can move a page's end. So it's done to a text before it's
// saved, and not by `read`, which also reads the texts that she has begun.
pub fn with_apostrophes(text: Str) -> Text {
  with_apostrophe_for("‘", with_apostrophe_for("`", text))
}

fn with_apostrophe_for(sign: Str, text: Str) -> Text {
  parts = text.split_text(sign).list()
  var mended = Text(parts[0])
  for at in 1..parts.size {
    before = unicode.split_suffix_where(parts[at - 1], is_letter_or_accent).1
    after = unicode.split_prefix_where(parts[at], unicode.is_letter).0
    mended.add(if before.is_empty() or after.is_empty() { sign } else { "'" })
    mended.add(parts[at])
  }

  mended
}

// Whether it can be part of a word, or of a number such as "3rd".
pub fn is_in_run(c: Char) -> Bool { c is '0'..='9' or is_letter_or_accent(c) }

fn is_letter_or_accent(c: Char) -> Bool {
  if c <= '\u{7f}' { return c is 'a'..='z' | 'A'..='Z' }

  unicode.is_letter(c) or c is '\u{300}'..='\u{36f}'  // Those are accents that follow their letter.
}

// "1999", "3rd" and "MP3" aren't words to learn.
fn is_word(run: Str) -> Bool {
  run.chars.any(unicode.is_letter) and not run.bytes.any(byte => byte.is_digit())
}
