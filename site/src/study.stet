// The reader's notebook, which is saved in this browser, and every change that the page makes to
// it.
import storage
import ./exercises
import ./finder { Finder }
import ./glossary { Glossary }
import ./grouping { Join, Obstacle }
import ./items { Item, Subject }
import ./notebook { Notebook, Receipt, WordTick }
import ./pages { Page, Place }
import ./phrases { Origin, Pieces }
import ./progress { Answer, Progress }
import ./schedule { Schedule }
import ./separations { Separation }
import ./today
import ./words { Standing }

// A phone often kills its browser without warning, and the area :unsent survives that.
live saved = storage.slot("notebook", Notebook(), area: :unsent)

pub live current = @saved.value
pub live is_unreadable = @saved.is_unreadable

// The glossary is slow to build, so it follows just this part, which typing a meaning leaves alone.
live standings = @current.words
pub live grouping = @standings.grouping
pub live glossary = Glossary(@standings)
pub live meanings = @current.meanings.by_word(@grouping)
pub live finder = Finder(@current.phrases, @grouping)

// As with the glossary, typing a meaning doesn't index this again.
live practiced = @current.schedule
live progress_by_item = @practiced.by_item(@grouping)
pub live to_practice = exercises.list(@glossary, @meanings, @current.phrases, @progress_by_item)
pub live due_count = @to_practice.count((_, exercise) => exercise.is_due(today.day))
pub live marked_count = @glossary.marked_count() + @current.phrases.marked_count()

pub fn standing(form: Text) -> Standing { @glossary.standing(@grouping.word(form)) }

pub fn meaning(form: Text) -> Text { meaning_of(:word(@grouping.word(form))) }

pub fn meaning_of(item: Item) -> Text {
  match item {
    :word(word) => @meanings.get(word)?.text else ""
    :phrase(pieces) => @current.phrases.meaning(pieces)
  }
}

// The form of this word that has her meaning, or else one that she marked, or else this one.
pub fn noted_form(form: Text) -> Text {
  word = @grouping.word(form)
  if @meanings.get(word) is some(written) { return written.form }

  @glossary.forms_of(word).first_where(other => @standings.marked.has(other)) else form
}

pub fn set_standing(form: Text, chosen: Standing) {
  @saved.change(it => it.set_standing(form, chosen))
}

pub fn tick(form: Text) -> WordTick { @saved.change(it => it.tick(form)) }

pub fn undo_tick(made: WordTick) { @saved.change(it => it.undo_tick(made)) }

pub fn write_meaning(form: Text, text: Text) { @saved.change(it => it.write_meaning(form, text)) }

pub fn separate(made: Separation) { @saved.change(it => it.separate(made)) }

// Returns why it can't, if it can't.
pub fn join(wanted: Join) -> Obstacle? {
  day = today.now()
  @saved.change(it => it.join(wanted, day))
}

// Returns the phrase's name, which may be another form of it that she linked before.
pub fn link(pieces: Pieces, gap: Size, origin: Origin) -> Pieces {
  @saved.change(it => it.link(pieces, gap, origin))
}

// Returns the progress that the phrase lost.
pub fn set_phrase_known(pieces: Pieces, is_known: Bool) -> ignorable Schedule {
  @saved.change(it => it.set_phrase_known(pieces, is_known))
}

pub fn undo_phrase_tick(pieces: Pieces, dropped: Schedule) {
  @saved.change(it => it.undo_phrase_tick(pieces, dropped))
}

pub fn write_phrase_meaning(pieces: Pieces, text: Text) {
  @saved.change(it => it.write_phrase_meaning(pieces, text))
}

pub fn set_separable(pieces: Pieces, is_separable: Bool) {
  @saved.change(it => it.set_separable(pieces, is_separable))
}

pub fn remove_phrase(pieces: Pieces) { @saved.change(it => it.remove_phrase(pieces)) }

pub fn finish_page(place: Place, page: Page) -> Receipt {
  @saved.change(it => it.finish_page(place, page))
}

pub fn forget_finished_pages(text_id: Text) {
  @saved.change(it => it.forget_finished_pages(text_id))
}

pub fn undo_finish(receipt: Receipt) { @saved.change(it => it.undo_finish(receipt)) }

pub fn open_copy(other: Notebook) {
  day = today.now()
  @saved.change(it => it.open_copy(other, day))
}

// This goes by the newest saved notebook and by the clock, and not by what this tab last drew.
pub fn answer(subject: Subject, given: Answer) -> Progress? {
  day = today.now()
  @saved.change(it => it.answer(subject, given, day))
}
