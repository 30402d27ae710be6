import ./page_breaks { words_per_page }

// The text's sentences, from all of its pages.
pub fn sentences_in(text: Str) -> List<Text> {
  paginate(text).flat_map(page => page.sentences).map(sentence => sentence.text())
}

// How many words are on each of its pages.
pub fn sizes(text: Str) -> List<Int> { paginate(text).map(page => page.word_count()) }

table Piece | text: Str {
  word      | "Río "
  many      | "so on and so on and so on and so on and so on and so on and so on and so on "
  stop      | ". "
  quote     | "”"
  number    | "12"
  line      | "\n"
  paragraph | "\n\n"
}

test "the pages hold the whole text, and none is empty or too long" (pieces: List<(Piece, u8)>) {
  text = "Start " + pieces.map(((piece, times)) => piece.text.repeat(times % 8)).join("")
  expect sentences_in(text).join("").replace(" ", "") == text.words().list().join("")
  expect sizes(text).all(size => 1 <= size <= words_per_page)
}
