expect prepare(" Rain ", "It rains.\n") == SavedText { title: "Rain", body: "It rains." }
expect prepare("", "1.\n\nThe Fox\n\nOnce there was a fox.")?.title == "The Fox"
expect prepare("", "Once, long ago, there was a fox.")?.title == "Once long ago there was a…"
expect prepare("", "I don`t know.") == SavedText { title: "I don't know", body: "I don't know." }
expect prepare("Sums", "1 + 2 = 3") is none

// Finished pages are saved under a text's id, so another phone has to work out the same one.
expect SavedText { title: "Any", body: "Goats give up." }.id() == "7ee4ad8f827e030b"

test "her place goes by the pages' numbers, and not by the order that she finished them in" {
  book = Book("id", SavedText { title: "Five pages", body: "word ".repeat(600) })
  expect book.resume_at(Set()) == 0
  expect book.resume_at(Set.of([3, 1])) == 4
  expect book.resume_at(Set.of([4, 0, 2])) == 1
  expect book.resume_at(Set.of([0, 1, 2, 3, 4])) is none

  // A damaged copy may name pages that the text doesn't have.
  expect book.resume_at(Set.of([-1, 1, 99])) == 2
}
