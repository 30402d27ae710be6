import json
import ./forms
import ./grouping { Join }
import ./notebook { Notebook }
import ./pages { Place }
import ./separations { Separation }

const pick_up: Pieces = ["pick", "up"]
const word: Subject = :word("building")
const phrase: Subject = :phrase(pick_up)

// Both items were remembered on days 1 and 2.
const twice = Progress { successes: 2, due: 5 }

fn practiced() -> Notebook {
  var notebook = Notebook()
  notebook.write_meaning("building", "edificio")
  notebook.write_phrase_meaning(notebook.link(pick_up, 0), "recoger")
  for today in 1..=2 {
    for subject in [word, phrase] { _ = notebook.answer(subject, :remembered, today) }
  }

  notebook
}

fn both(notebook: Notebook) -> (Progress?, Progress?) {
  (notebook.progress_of(word), notebook.progress_of(phrase))
}

test "an answer counts for all of a word's forms, and only once it's due" {
  var notebook = practiced()
  expect both(notebook) == (twice, twice) and notebook.progress_of(:word("builds")) == twice
  expect notebook.answer(:word("builds"), each(:not_yet, :remembered), 4) is none
  expect notebook == practiced()

  expect notebook.answer(:word("builds"), :remembered, 5) == Progress { successes: 3, due: 12 }
  expect both(notebook) == (Progress { successes: 3, due: 12 }, twice)
}

test "an answer doesn't count for what has no mark or no meaning" {
  var notebook = practiced()
  notebook.write_meaning("building", " ")
  notebook.set_phrase_known(pick_up, true)
  for subject in [word, phrase, :word("goat"), :phrase(["give", "up"])] {
    expect notebook.answer(subject, :remembered, 9) is none
  }
}

test "what stops being marked starts afresh when it's marked again" {
  var notebook = practiced()
  notebook.set_standing("builds", each(:known, :new))
  notebook.set_standing("building", :marked)
  expect both(notebook) == (none, twice)

  if each(true, false) {
    notebook.remove_phrase(pick_up)
  } else {
    notebook.set_phrase_known(pick_up, true)
  }

  _ = notebook.link(pick_up, 0)
  expect both(notebook) == (none, none)
}

test "Undo brings progress back" {
  var notebook = practiced()
  tick = notebook.tick("build")
  dropped = notebook.set_phrase_known(pick_up, true)
  expect both(notebook) == (none, none)
  notebook.undo_tick(tick)
  notebook.undo_phrase_tick(pick_up, dropped)
  expect notebook == practiced()
}

test "Undo leaves a later answer, and gives nothing to a phrase that has been removed since" {
  var notebook = practiced()
  tick = notebook.tick("build")
  dropped = notebook.set_phrase_known(pick_up, true)
  notebook.set_standing("build", :marked)
  _ = notebook.answer(:word("build"), :not_yet, 3)
  notebook.remove_phrase(pick_up)
  notebook.undo_tick(tick)
  notebook.undo_phrase_tick(pick_up, dropped)
  expect both(notebook) == (Progress { successes: 0, due: 4 }, none)
}

test "retyping, linking again, finishing a page and deleting a text keep her progress" {
  var notebook = practiced()
  for text in ["", " ", "casa"] {
    notebook.write_meaning("builds", text)
    notebook.write_phrase_meaning(pick_up, text)
  }

  _ = notebook.link(["picked", "up"], 2)
  _ = notebook.finish_page(
    Place { text_id: "story", position: 0 },
    pages.paginate("We pick up a building.")[0],
  )
  notebook.forget_finished_pages("story")
  expect both(notebook) == (twice, twice)
  expect json.try_decode<Notebook>(json.encode(notebook)) == notebook
}

// She has moved the meaning from "building" to "build" since she last answered.
fn with_meaning_moved() -> Notebook {
  var notebook = practiced()
  notebook.write_meaning("build", "construir")
  notebook
}

fn sides(notebook: Notebook) -> (Progress?, Progress?) {
  (notebook.progress_of(:word("build")), notebook.progress_of(word))
}

test "progress stays with the side that has the meaning, whichever side leaves" {
  var notebook = with_meaning_moved()
  notebook.separate(Separation([each("build", "building")]))
  expect sides(notebook) == (twice, none) and notebook.progress_of(phrase) == twice
}

test "progress stays with the meaning in a separation that a copy brings, in either direction" {
  var separated = Notebook()
  separated.separate(Separation(["building"]))
  var (here, other) = each((with_meaning_moved(), separated), (separated, with_meaning_moved()))
  here.open_copy(other, 5)
  expect sides(here) == (twice, none)
}

test "progress stays with the meaning in a separation between a tick and its Undo" {
  var notebook = with_meaning_moved()
  tick = notebook.tick("build")
  notebook.separate(Separation(["building"]))
  notebook.undo_tick(tick)
  expect sides(notebook) == (twice, none)
}

test "if the side with the meaning has no mark, both start afresh" {
  var notebook = Notebook()
  notebook.write_meaning("building", "edificio")
  notebook.set_standing("building", :known)
  notebook.set_standing("build", :marked)
  expect notebook.answer(word, :remembered, 1) is not none
  notebook.separate(Separation(["building"]))
  notebook.set_standing("building", :marked)
  expect sides(notebook) == (none, none)
}

test "a copy's progress goes to items that have none here, in whatever form they are" {
  var here = Notebook()
  here.write_meaning("builds", "construye")
  name = here.link(["picked", "up"], 0)
  here.open_copy(practiced(), 5)
  expect here.progress_of(word) == twice and here.progress_of(:phrase(name)) == twice

  // Now they have their own, which wins even though it's the worse.
  for subject in [word, :phrase(name)] { _ = here.answer(subject, :not_yet, 5) }
  here.open_copy(practiced(), 5)
  failed = Progress { successes: 0, due: 6 }
  expect here.progress_of(word) == failed and here.progress_of(:phrase(name)) == failed
}

test "a copy brings no progress for what she knows here" {
  var here = Notebook()
  here.set_standing("build", :known)
  here.set_phrase_known(here.link(pick_up, 0), true)
  here.open_copy(practiced(), 5)
  here.set_standing("building", :marked)
  here.set_phrase_known(pick_up, false)
  expect both(here) == (none, none)
}

const built: Subject = :word("built")

// She has remembered "built" on these days too.
fn with_built(days: [DayNumber]) -> Notebook {
  var notebook = practiced()
  notebook.write_meaning("built", "construyó")
  for today in days {
    expect notebook.answer(built, :remembered, today) is not none
  }

  notebook
}

fn joined_on(today: DayNumber, days: [DayNumber]) -> Notebook {
  var notebook = with_built(days)
  expect notebook.join(Join { form: "built", other: "build" }, today) is none
  expect notebook.schedule.all.size == 2 and notebook.progress_of(phrase) == twice
  notebook
}

test "a join keeps the progress that's due sooner, or has the shorter run, or is the only one" {
  expect joined_on(5, [2]).progress_of(word) == Progress { successes: 1, due: 3 }
  expect joined_on(5, [5]).progress_of(built) == twice
  expect joined_on(5, [4]).progress_of(word) == Progress { successes: 1, due: 5 }
  expect joined_on(5, [-6, -5, -2]).progress_of(built) == twice
  expect joined_on(5, []).progress_of(built) == twice
}

test "what's due now because the phone lost its date is still due after a join" {
  expect joined_on(3, [400]).progress_of(word) == Progress { successes: 1, due: 401 }
}

test "if both sides of a separation have a meaning, progress stays with the one that earned it" {
  var notebook = joined_on(5, [2])
  notebook.separate(forms.separation(["built", "building"], Set.of(["built"])))
  expect notebook.progress_of(built) == Progress { successes: 1, due: 3 }
  expect notebook.progress_of(word) is none
}

test "a copy's join keeps the sooner progress, whichever phone made it" {
  var here = Notebook()
  here.write_meaning("built", "construyó")
  _ = here.answer(built, :remembered, each(2, 5))
  own = here.progress_of(built) else panic("it was due")
  if each(false, true) { here.open_copy(practiced(), 5) }

  var other = practiced()
  _ = other.join(Join { form: "built", other: "build" }, 5)
  here.open_copy(other, 5)
  expect here.progress_of(word) == if own.due == 3 { own } else { twice }
}

test "a copy brings the progress of a word whose meaning and mark came from different sides" {
  var other = Notebook(), here = Notebook()
  other.write_meaning("building", "edificio")
  other.set_standing("building", :known)
  other.set_standing("built", :marked)
  _ = other.join(Join { form: "built", other: "build" }, 1)
  for today in 1..=2 { _ = other.answer(word, :remembered, today) }
  here.open_copy(other, 2)
  expect here == other and here.progress_of(built) == twice
}

test "two phrases with the same words keep their own progress and meanings through a copy" {
  var other = practiced()
  twin = other.link(["pluck", "up"], 0)
  _ = other.join(Join { form: "pluck", other: "pick" }, 2)

  var here = each(Notebook(), copy other)
  here.remove_phrase(each(pick_up, twin, ["give", "up"]))
  for _ in 0..2 {
    here.open_copy(other, 2)
    expect here == other
  }
}
