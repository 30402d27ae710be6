import codec
import sha256
import ./stories

fn sentences(text: Str) -> List<Text> {
  paginate(text).flat_map(page => page.sentences).map(sentence => sentence.text())
}

fn sizes(text: Str) -> List<Int> { paginate(text).map(page => page.word_count()) }

fn sentence_of(size: Int) -> Text { "Go{" on".repeat(size - 1)}. " }

expect sentences(`Mr. Lee ran. "Stop!" she said. "Why?" It was 1999. We paid 4.50 each`)
  == ["Mr. Lee ran.", `"Stop!" she said.`, `"Why?"`, "It was 1999.", "We paid 4.50 each"]

expect sentences("Take plan B. Then go.") == ["Take plan B. Then go."]
expect sentences("Take plan B.\nThen go.") == ["Take plan B.", "Then go."]
expect sentences("Take it (plan B). Then go.") == ["Take it (plan B).", "Then go."]

test "a line that was wrapped is joined, and one that was meant is kept" {
  wrapped = "She walked to the market early in the morning with\r\nRosa and\nthe dog.\n\nthe end"
  expect paragraphs(wrapped)
    == ["She walked to the market early in the morning with Rosa and the dog.", "the end"]
  expect paragraphs("A song\nRow your boat\n  Down \t the\u{a0}stream")
    == ["A song", "Row your boat", "Down the stream"]
}

test "a page ends between sentences, and between paragraphs if it's mostly full" {
  expect sizes(sentence_of(60).repeat(3)) == [120, 60]
  expect sizes(sentence_of(60) + sentence_of(61)) == [60, 61]
  expect sizes("{sentence_of(90)}\n\n{sentence_of(20).repeat(2)}") == [90, 40]
  expect sizes("{sentence_of(70)}\n\n{sentence_of(20).repeat(3)}") == [110, 20]
  expect sizes("word ".repeat(250)) == [120, 120, 10]
}

expect sizes("") == [] and sizes(" 12 \n * * *") == []

table Piece | text: Str {
  word      | "Río "
  many      | "so on and so on and so on and so on and so on and so on and so on and so on "
  stop      | ". "
  quote     | "”"
  number    | "12"
  line      | "\n"
  paragraph | "\n\n"
}

test "the pages hold the whole text, and none is empty or too long" (pieces: List<(Piece, u8)>) {
  text = "Start " + pieces.map(((piece, times)) => piece.text.repeat(times % 8)).join("")
  expect sentences(text).join("").replace(" ", "") == text.words().list().join("")
  expect sizes(text).all(size => 1 <= size <= words_per_page)
}

// What may stand inside a sentence, and the ways that one may end.
table Middle | text: Str {
  name       | "Rosa"
  word       | "flag"
  mister     | "Mr."
  missus     | "Mrs."
  miss       | "Ms."
  doctor     | "DR."
  street     | "st."
  professor  | "Prof."
  country    | "U.S."
  bracketed  | "(U.S.)"
  morning    | "8 a.m."
  that_is    | "i.e."
  initials   | "J. K."
  accented   | "E\u{301}."
  page       | "p. 12"
  decimal    | "3.5"
}

table End     | text: Str {
  stop        | "go."
  quoted      | "“go.”"
  bracketed   | "(go.)"
  pronoun     | "I."
  two_letters | "us."
  shortened   | "don't."
  longer      | "Profs."
  year        | "1999."
  page        | "p. 12."
  asking      | "the U.S.?"
  shouting    | "plan B!"
  trailing    | "plan B..."
}

// These fit on one page, since a page's end may divide a sentence.
data Drawn { middle: [Middle; 3], end: End }
type Paragraph = List<Drawn> where it.size <= 10

fn Drawn.text(self) -> Text { "Then {@middle.map(it => it.text).join(" ")} {@end.text}" }

test "a paragraph is cut into just the sentences that it was made of" (
  first: Drawn,
  rest: Paragraph,
) {
  made = [first.text()] + rest.map(it => it.text())
  expect sentences(made.join(" ")) == made
}

table Mark   | text: Str {
  footnote   | "[1]"
  long_note  | "[204]"
  two_notes  | "[1, 2]"
  range      | "[3–5]"
  raised     | "¹"
  raised_ten | "⁴⁰"
  face       | "😀"
  heart      | "❤\u{fe0f}"
  thumb      | "👍🏽"
  family     | "👩\u{200d}👧"
  flag       | "🇵🇪"
  keycap     | "1\u{fe0f}\u{20e3}"
  star       | "*"
  underscore | "_"
}

// Some of these end a sentence, and some only before a capital, or at the end of a line.
table Stop | text: Str {
  full     | "go."
  shouted  | "go!"
  quoted   | "go?”"
  trailing | "go…"
  year     | "in 1911."
  title    | "Mr."
  letter   | "B."
}

table Sequel   | text: Str {
  capital      | " On"
  lower_case   | " on"
  number       | " 12 Men"
  unspaced     | "On"
  line         | "\nOn"
  numeral_line | "\n12 men"
  wrapped_line | "\non"
  page_number  | "\n12\n"
}

data Marked { stop: Stop, marks: [Mark; 2], has_both: Bool, is_quoted: Bool, sequel: Sequel }
type MarkedStops = List<Marked> where it.size <= 6

test "sentences end as they would with no marks, which stay with the one before" (
  stops: MarkedStops,
) {
  // A # shows where each stop begins. Every line is long enough to have been wrapped.
  var marked = "So", plain = "So", runs = List<Text>()
  for it in stops {
    runs.push(it.marks[0].text + if it.has_both { it.marks[1].text } else { "" })
    before = " it was a very long way back to the market #{it.stop.text}"
    after = (if it.is_quoted { "”" } else { "" }) + it.sequel.text
    marked.add(before + runs[runs.size - 1] + after)
    plain.add(before + after)
  }

  var expected = sentences(plain).join("|")
  for at, it in stops {
    expected = expected.replace_first("#{it.stop.text}", it.stop.text + runs[at])
  }

  expect sentences(marked).join("|").replace("#", "") == expected
}

// Finished pages are saved by number. If a test below fails, a page that she has finished would
// hold words that she never saw. So don't update its numbers, unless saved texts keep their old
// pages.

test "a page is mostly full from 80 words, and then takes only a paragraph that fits whole" {
  forty_two = sentence_of(21).repeat(2)
  expect sizes("{sentence_of(79)}\n\n{forty_two}") == [100, 21]
  expect sizes("{sentence_of(80)}\n\n{forty_two}") == [80, 42]
  expect sizes("{sentence_of(80)}\n\n{sentence_of(20).repeat(2)}") == [120]
  expect sizes("{sentence_of(80)}{forty_two}") == [101, 21]
}

test "a line with no full stop counts as wrapped from 45 bytes" {
  expect paragraphs("{"a".repeat(44)}\nRosa").size == 2
  expect paragraphs("{"a".repeat(45)}\nRosa").size == 1
  expect paragraphs("{"a".repeat(45)}.\nRosa").size == 2
}

test "a title such as Mr. ends a page only if its capital is a styled one, and Prof. always may" {
  texts = ["Mr", "ＭＲ", "𝐦𝐫", "𝐌𝐫", "Prof"].map(title => "{title}. Lee ran.")
  expect texts.map(text => sizes(sentence_of(119) + text)[0]) == [119, 119, 119, 120, 120]
  expect texts.all(text => sentences(text) == [text])
}

test "the stories break where they always have" {
  expect stories.all.map(((id, story)) => (id, sizes(story.body)))
    == [("market", [112, 75]), ("llama", [93, 62]), ("bridge", [107, 74]), ("fog", [109, 49])]
}

// Besides plain words, these are all that a rule about words, sentences or lines looks at, and some
// that a later rule might.
const odd_words = """
  Mr. Mrs. Ms. Dr. St. Prof. Jr. etc. e.g. U.S. No. 1999 1999. 4.50 3rd MP3 well-known don't don’t
  don´t dogs' and/or Río élan cafe\u{301}s hy\u{ad}phen a_b — * “so (see ¿qué end.Next
  """

const endings = `.|.|.|!|?|…|...|,|;|:||."|!'|?”|.’|.)|!»|.]| .`
const gaps = " | | | | |\u{a0}|\t|\n|\n|\r\n|\r|\n\n|\n \n|\n\n* * *\n\n"

// The numbers are worked out here, so that the text can't change with Stet's random generator.
fn draw(edit seed: Int, count: Int) -> Int {
  seed = seed * 48271 % 2147483647
  seed % count
}

fn one_of(choices: [Str], edit seed: Int) -> Text { choices[draw(edit seed, choices.size)] }

fn untidy_book(sentence_count: Int, stops: Str = endings) -> Text {
  var text = "", seed = 1
  for _ in 0..sentence_count {
    text.add(if draw(edit seed, 4) == 0 { "then" } else { "Then" })
    longest = if draw(edit seed, 50) == 0 { 200 } else { 20 }
    for _ in 0..draw(edit seed, longest) {
      word = match draw(edit seed, 10) {
        0 => one_of(odd_words.words().list(), edit seed)
        1 | 2 => "Rosa"
        else => "o".repeat(1 + draw(edit seed, 6))
      }

      text.add(" {word}")
    }

    text.add(one_of(stops.split('|').list(), edit seed))
    text.add(one_of(gaps.split('|').list(), edit seed))
  }

  text
}

fn fingerprint(text: Str) -> Text {
  found = sizes(text)
  hash = codec.hex(sha256.sha256(found.map(size => "{size}").join(" "))[..8])
  "{found.size} pages, {found.sum()} words, {hash}"
}

test "a long and untidy book breaks where it always has" {
  expect fingerprint(untidy_book(6000)) == "731 pages, 75145 words, d7c1e962095b39ca"
}

test "so does one that's full of abbreviations and footnote marks" {
  stops = `.|!| B.| I.| Prof.| Mr.| Dr.)| U.S."|.[1]|.[1, 2]|?¹|.😀|.*|._|."[2]| 1911.[3]| C.[4]`
  expect fingerprint(untidy_book(3000, stops)) == "377 pages, 38085 words, f42aed68cb1d8f3c"
}
