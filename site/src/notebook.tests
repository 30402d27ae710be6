fn page_of(text: Str) -> Page { pages.paginate(text)[0] }

fn in_story(position: Int) -> Place { Place { text_id: "story", position } }

test "finishing a page makes its unmarked words known, and no others" {
  var notebook = Notebook()
  notebook.set_standing("goat", :marked)
  _ = notebook.finish_page(in_story(0), page_of("The goats ran."))
  expect notebook.words.known == Set.of(["the", "ran"])
  expect notebook.finished_pages("story") == Set.of([0])
}

test "a marked phrase holds back its own words, but not those between them" {
  var notebook = Notebook()
  name = notebook.link(["give", "up"], 0)
  _ = notebook.finish_page(in_story(0), page_of("She gives it up."))
  expect notebook.words.known == Set.of(["she", "it"])

  // Both words turn up on their own, and the end of a sentence keeps them from being the phrase.
  _ = notebook.finish_page(in_story(1), page_of("They give. Up we go."))
  expect notebook.words.standing("give") == :known and notebook.words.standing("up") == :known
  expect not notebook.phrases.is_known(name)
}

test "a phrase that she knows holds nothing back" {
  var notebook = Notebook()
  notebook.set_phrase_known(notebook.link(["give", "up"], 0), true)
  _ = notebook.finish_page(in_story(0), page_of("Give up."))
  expect notebook.words.known == Set.of(["give", "up"])
}

test "undoing takes back just what that finish added" {
  var notebook = Notebook()
  _ = notebook.finish_page(in_story(0), page_of("The dog."))
  before = copy notebook
  notebook.undo_finish(notebook.finish_page(in_story(1), page_of("The cat.")))
  expect notebook == before
  notebook.undo_finish(notebook.finish_page(in_story(0), page_of("The dog.")))
  expect notebook == before
}
