expect prepare(" Rain ", "It rains.\n") == SavedText { title: "Rain", body: "It rains." }
expect prepare("", "1.\n\nThe Fox\n\nOnce there was a fox.")?.title == "The Fox"
expect prepare("", "Once, long ago, there was a fox.")?.title == "Once, long ago, there was a…"
expect prepare("", "I don`t know.") == SavedText { title: "I don't know", body: "I don't know." }
expect prepare("", "Prof. Lee ran{" on".repeat(200)}.")?.title == "Prof. Lee ran on on on…"
expect prepare("", "Pi is 3.{"1".repeat(99)}.")?.title == "Pi is 3.{"1".repeat(72)}"
expect prepare("Lesson 1.", "It rains.")?.title == "Lesson 1."
expect prepare("Sums", "1 + 2 = 3") is none

// Finished pages are saved under a text's id, so another phone has to work out the same one.
expect SavedText { title: "Any", body: "Goats give up." }.id() == "7ee4ad8f827e030b"

test "her place goes by the pages' numbers, and not by the order that she finished them in" {
  book = Book("id", SavedText { title: "Five pages", body: "word ".repeat(600) })
  expect book.resume_at(Set()) == 0
  expect book.resume_at(Set.of([3, 1])) == 4
  expect book.resume_at(Set.of([4, 0, 2])) == 1
  expect book.resume_at(Set.of([0, 1, 2, 3, 4])) is none

  // A damaged copy may name pages that the text doesn't have.
  expect book.resume_at(Set.of([-1, 1, 99])) == 2
}

// Each has one word, or none.
table Bit | text: Str | word: Str {
  plain   | "llama"   | "llama"
  capital | "Rosa"    | "Rosa"
  comma   | "well,"   | "well"
  quoted  | "“so”"    | "so"
  title   | "Prof."   | "Prof"
  year    | "1911,"   | ""
  decimal | "3.5"     | ""
  ordinal | "3rd"     | ""
  dash    | "—"       | ""
}

table Close | text: Str | in_title: Str {
  unclosed  | ""        | ""
  stop      | "."       | ""
  asked     | "?"       | "?"
  trailing  | "..."     | "..."
  quoted    | ".”"      | "”"
  noted     | ".[1]"    | "[1]"
}

test "a title is the first sentence as it's written, up to its sixth word" (
  bits: List<Bit>,
  last: Bit,
  close: Close,
) {
  var sentence = "1. Go", cut = "", count = 1
  for bit in bits + [if last == :title { Bit.plain } else { last }] {
    if bit.word != "" { count += 1 }
    if bit.word != "" and count == 6 {
      cut = "{sentence} {bit.text.cut_text(bit.word).0}{bit.word}…"
    }

    sentence.add(" {bit.text}")
  }

  sequel = if close == :unclosed { "\n\nThe end." } else { " The end." }
  expected = if count > 6 { cut } else { sentence + close.in_title }
  expect prepare("", "12\n\n{sentence}{close.text}{sequel}")?.title == expected.first_chars(80)
}
