fn written(sentence: Sentence) -> Text {
  parts = sentence.tokens.map(token => token.gap + token.opening + token.spelling + token.closing)
  (parts.join("") + sentence.ending).trim()
}

fn sentences(text: Str) -> List<Text> {
  paginate(text).flat_map(page => page.sentences).map(sentence => written(sentence))
}

fn sizes(text: Str) -> List<Int> { paginate(text).map(page => page.word_count()) }

fn sentence_of(size: Int) -> Text { "Go{" on".repeat(size - 1)}. " }

expect sentences(`Mr. Lee ran. "Stop!" she said. "Why?" It was 1999. We paid 4.50 each`)
  == ["Mr. Lee ran.", `"Stop!" she said.`, `"Why?"`, "It was 1999.", "We paid 4.50 each"]

test "a line that was wrapped is joined, and one that was meant is kept" {
  wrapped = "She walked to the market early in the morning with\r\nRosa and\nthe dog.\n\nthe end"
  expect paragraphs(wrapped)
    == ["She walked to the market early in the morning with Rosa and the dog.", "the end"]
  expect paragraphs("A song\nRow your boat\n  Down \t the\u{a0}stream")
    == ["A song", "Row your boat", "Down the stream"]
}

test "a page ends between sentences, and between paragraphs if it's mostly full" {
  expect sizes(sentence_of(60).repeat(3)) == [120, 60]
  expect sizes(sentence_of(60) + sentence_of(61)) == [60, 61]
  expect sizes("{sentence_of(90)}\n\n{sentence_of(20).repeat(2)}") == [90, 40]
  expect sizes("{sentence_of(70)}\n\n{sentence_of(20).repeat(3)}") == [110, 20]
  expect sizes("word ".repeat(250)) == [120, 120, 10]
}

expect sizes("") == [] and sizes(" 12 \n * * *") == []

table Piece | text: Str {
  word      | "Río "
  many      | "so on and so on and so on and so on and so on and so on and so on and so on "
  stop      | ". "
  quote     | "”"
  number    | "12"
  line      | "\n"
  paragraph | "\n\n"
}

test "the pages hold the whole text, and none is empty or too long" (pieces: List<(Piece, u8)>) {
  text = "Start " + pieces.map(((piece, times)) => piece.text.repeat(times % 8)).join("")
  expect sentences(text).join("").replace(" ", "") == text.words().list().join("")
  expect sizes(text).all(size => 1 <= size <= words_per_page)
}
