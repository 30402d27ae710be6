import json
import ./notebook { Notebook }
import ./pages

const pick_up: Pieces = ["pick", "up"]
const word: Subject = :word("building")
const phrase: Subject = :phrase(pick_up)

// Both items were remembered on days 1 and 2.
const twice = Progress { successes: 2, due: 5 }

fn practiced() -> Notebook {
  var notebook = Notebook()
  notebook.write_meaning("building", "edificio")
  notebook.write_phrase_meaning(notebook.link(pick_up, 0), "recoger")
  for today in 1..=2 {
    for subject in [word, phrase] { _ = notebook.answer(subject, :remembered, today) }
  }

  notebook
}

fn both(notebook: Notebook) -> (Progress?, Progress?) {
  (notebook.progress_of(word), notebook.progress_of(phrase))
}

test "an answer counts for all of a word's forms, and only once it's due" {
  var notebook = practiced()
  expect both(notebook) == (twice, twice) and notebook.progress_of(:word("builds")) == twice
  expect notebook.answer(:word("builds"), each(:not_yet, :remembered), 4) is none
  expect notebook == practiced()

  expect notebook.answer(:word("builds"), :remembered, 5) == Progress { successes: 3, due: 12 }
  expect both(notebook) == (Progress { successes: 3, due: 12 }, twice)
}

test "an answer doesn't count for what has no mark or no meaning" {
  var notebook = practiced()
  notebook.write_meaning("building", " ")
  notebook.set_phrase_known(pick_up, true)
  for subject in [word, phrase, :word("goat"), :phrase(["give", "up"])] {
    expect notebook.answer(subject, :remembered, 9) is none
  }
}

test "what stops being marked starts afresh when it's marked again" {
  var notebook = practiced()
  notebook.set_standing("builds", each(:known, :new))
  notebook.set_standing("building", :marked)
  expect both(notebook) == (none, twice)

  if each(true, false) {
    notebook.remove_phrase(pick_up)
  } else {
    notebook.set_phrase_known(pick_up, true)
  }

  _ = notebook.link(pick_up, 0)
  expect both(notebook) == (none, none)
}

test "Undo brings progress back" {
  var notebook = practiced()
  tick = notebook.tick("build")
  dropped = notebook.set_phrase_known(pick_up, true)
  expect both(notebook) == (none, none)
  notebook.undo_tick(tick)
  notebook.undo_phrase_tick(pick_up, dropped)
  expect notebook == practiced()
}

test "Undo leaves a later answer, and gives nothing to a phrase that has been removed since" {
  var notebook = practiced()
  tick = notebook.tick("build")
  dropped = notebook.set_phrase_known(pick_up, true)
  notebook.set_standing("build", :marked)
  _ = notebook.answer(:word("build"), :not_yet, 3)
  notebook.remove_phrase(pick_up)
  notebook.undo_tick(tick)
  notebook.undo_phrase_tick(pick_up, dropped)
  expect both(notebook) == (Progress { successes: 0, due: 4 }, none)
}

test "retyping, linking again, finishing a page and deleting a text keep her progress" {
  var notebook = practiced()
  for text in ["", " ", "casa"] {
    notebook.write_meaning("builds", text)
    notebook.write_phrase_meaning(pick_up, text)
  }

  _ = notebook.link(["picked", "up"], 2)
  _ = notebook.finish_page("story", 0, pages.paginate("We pick up a building.")[0])
  notebook.forget_progress("story")
  expect both(notebook) == (twice, twice)
  expect json.try_decode<Notebook>(json.encode(notebook)) == notebook
}
