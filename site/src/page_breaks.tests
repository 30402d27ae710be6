// Finished pages are saved by number. If a test below fails, a page that she has finished would
// hold words that she never saw. So don't update its numbers, unless saved texts keep their old
// pages.
import codec
import sha256
import ./pages { sentences_in, sizes }
import ./stories

fn sentence_of(size: Int) -> Text { "Go{" on".repeat(size - 1)}. " }

test "a line that was wrapped is joined, and one that was meant is kept" {
  wrapped = "She walked to the market early in the morning with\r\nRosa and\nthe dog.\n\nthe end"
  expect paragraphs(wrapped).map(it => it.text())
    == ["She walked to the market early in the morning with Rosa and the dog.", "the end"]
  expect paragraphs("A song\nRow your boat\n  Down \t the\u{a0}stream").map(it => it.text())
    == ["A song", "Row your boat", "Down the stream"]
}

test "a page ends between sentences, and between paragraphs if it's mostly full" {
  expect sizes(sentence_of(60).repeat(3)) == [120, 60]
  expect sizes(sentence_of(60) + sentence_of(61)) == [60, 61]
  expect sizes("{sentence_of(90)}\n\n{sentence_of(20).repeat(2)}") == [90, 40]
  expect sizes("{sentence_of(70)}\n\n{sentence_of(20).repeat(3)}") == [110, 20]
  expect sizes("word ".repeat(250)) == [120, 120, 10]
}

expect sizes("") == [] and sizes(" 12 \n * * *") == []

test "a page is mostly full from 80 words, and then takes only a paragraph that fits whole" {
  forty_two = sentence_of(21).repeat(2)
  expect sizes("{sentence_of(79)}\n\n{forty_two}") == [100, 21]
  expect sizes("{sentence_of(80)}\n\n{forty_two}") == [80, 42]
  expect sizes("{sentence_of(80)}\n\n{sentence_of(20).repeat(2)}") == [120]
  expect sizes("{sentence_of(80)}{forty_two}") == [101, 21]
}

test "a line with no full stop counts as wrapped from 45 bytes" {
  expect paragraphs("{"a".repeat(44)}\nRosa").size == 2
  expect paragraphs("{"a".repeat(45)}\nRosa").size == 1
  expect paragraphs("{"a".repeat(45)}.\nRosa").size == 2
}

test "a title such as Mr. ends a page only if its capital is a styled one, and Prof. always may" {
  texts = ["Mr", "ＭＲ", "𝐦𝐫", "𝐌𝐫", "Prof"].map(title => "{title}. Lee ran.")
  expect texts.map(text => sizes(sentence_of(119) + text)[0]) == [119, 119, 119, 120, 120]
  expect texts.all(text => sentences_in(text) == [text])
}

test "the stories break where they always have" {
  expect stories.all.map(((id, story)) => (id, sizes(story.body)))
    == [("market", [112, 75]), ("llama", [93, 62]), ("bridge", [107, 74]), ("fog", [109, 49])]
}

// Besides plain words, these are all that a rule about words, sentences or lines looks at, and some
// that a later rule might.
const odd_words = """
  Mr. Mrs. Ms. Dr. St. Prof. Jr. etc. e.g. U.S. No. 1999 1999. 4.50 3rd MP3 well-known don't don’t
  don´t dogs' and/or Río élan cafe\u{301}s hy\u{ad}phen a_b — * “so (see ¿qué end.Next
  """

const endings = `.|.|.|!|?|…|...|,|;|:||."|!'|?”|.’|.)|!»|.]| .`
const gaps = " | | | | |\u{a0}|\t|\n|\n|\r\n|\r|\n\n|\n \n|\n\n* * *\n\n"

// The numbers are worked out here, so that the text can't change with Stet's random generator.
fn draw(edit seed: Int, count: Int) -> Int {
  seed = seed * 48271 % 2147483647
  seed % count
}

fn one_of(choices: [Str], edit seed: Int) -> Text { choices[draw(edit seed, choices.size)] }

fn untidy_book(sentence_count: Int, stops: Str = endings) -> Text {
  var text = "", seed = 1
  for _ in 0..sentence_count {
    text.add(if draw(edit seed, 4) == 0 { "then" } else { "Then" })
    longest = if draw(edit seed, 50) == 0 { 200 } else { 20 }
    for _ in 0..draw(edit seed, longest) {
      word = match draw(edit seed, 10) {
        0 => one_of(odd_words.words().list(), edit seed)
        1 | 2 => "Rosa"
        else => "o".repeat(1 + draw(edit seed, 6))
      }

      text.add(" {word}")
    }

    text.add(one_of(stops.split('|').list(), edit seed))
    text.add(one_of(gaps.split('|').list(), edit seed))
  }

  text
}

fn fingerprint(text: Str) -> Text {
  found = sizes(text)
  hash = codec.hex(sha256.sha256(found.map(size => "{size}").join(" "))[..8])
  "{found.size} pages, {found.sum()} words, {hash}"
}

test "a long and untidy book breaks where it always has" {
  expect fingerprint(untidy_book(6000)) == "731 pages, 75145 words, d7c1e962095b39ca"
}

test "a book that's full of abbreviations and footnote marks breaks where it always has" {
  stops = `.|!| B.| I.| Prof.| Mr.| Dr.)| U.S."|.[1]|.[1, 2]|?¹|.😀|.*|._|."[2]| 1911.[3]| C.[4]`
  expect fingerprint(untidy_book(3000, stops)) == "377 pages, 38085 words, f42aed68cb1d8f3c"
}
