expect prepare(" Rain ", "It rains.\n") == SavedText { title: "Rain", body: "It rains." }
expect prepare("", "1.\n\nThe Fox\n\nOnce there was a fox.")?.title == "The Fox"
expect prepare("", "Once, long ago, there was a fox.")?.title == "Once long ago there was a…"
expect prepare("Sums", "1 + 2 = 3") is none

// Finished pages are saved under a text's id, so another phone has to work out the same one.
expect SavedText { title: "Any", body: "Goats give up." }.id() == "7ee4ad8f827e030b"
