// All that the reader has learned and practiced, and which pages she has finished. It's saved as
// one value, so a page is never finished without its words, or the other way round.
import json { Json }
import time { DayNumber }
import ./finder { Finder }
import ./grouping { Grouping, Join, Obstacle }
import ./meanings { Meaning, Meanings }
import ./pages { Page }
import ./phrases { Origin, Phrase, Phrases, Pieces }
import ./progress { Answer, Progress }
import ./schedule { Schedule, Subject }
import ./sentences { Sentence }
import ./separations { Separation }
import ./words { Standing, Tick, Words }

// Only its methods can change a Notebook, and each has to keep these rules, even one that's added
// later. The exceptions are what she does on purpose, and have claims of their own.
pub type Notebook {
  pub readonly words: Words = Words(),
  pub readonly meanings: Meanings = Meanings(),
  pub readonly phrases: Phrases = Phrases(),
  // For each text's id, the positions of its finished pages.
  pub readonly finished: Map<Text, Set<Int>> = Map(),
  pub readonly schedule: Schedule = Schedule(),
}
  // A form is known only because she said so or finished a page, here or where a copy was made.
  claim every method except [set_standing, tick, finish_page, merge, add_missing] {
    (old @words.known).has_all(@words.known)
  }
  // A word that lost its mark could count as known.
  claim every method except [set_standing, tick] { @words.marked.has_all(old @words.marked) }
  // A phrase is known only because she said so.
  claim every method except [set_phrase_known, merge, add_missing] {
    every pieces: Pieces {
      not @phrases.is_known(pieces) or (old @phrases).is_known(pieces)
    }
  }
  // Forms that she has separated are never grouped again.
  claim every method {
    every a: Text, b: Text {
      not (old @words.grouping).are_separated(a, b) or @words.grouping.are_separated(a, b)
    }
  }
  claim every method except [separate, join, merge, add_missing] {
    identical(@words.grouping, old @words.grouping)
  }
  // What she has written is changed only by typing, and a phrase goes only when she removes it.
  claim every method except [write_meaning] {
    every form, text in old @meanings.by_form {
      text.is_blank() or @meanings.by_form.get(form) == text
    }
  }
  claim every method except [write_phrase_meaning, remove_phrase] {
    every pieces, phrase in old @phrases.all {
      @phrases.all.get(pieces) is some(kept)
        and (phrase.meaning.is_blank() or kept.meaning == phrase.meaning)
    }
  }
  // A phrase keeps the place where she linked it until she links it again, whatever a copy says.
  claim every method except [link, remove_phrase] {
    every pieces, phrase in old @phrases.all {
      @phrases.all.get(pieces) is some(kept) and kept.origin == phrase.origin
    }
  }
  // What stops being marked loses its progress, so it starts afresh if it's marked again.
  claim every method {
    not (old self).schedules_only_marked() or @schedules_only_marked()
  }
  // Writing a meaning, linking a phrase, finishing a page and deleting a text all keep her
  // progress.
  claim every method except [
    answer,
    set_standing,
    tick,
    undo_tick,
    separate,
    join,
    set_phrase_known,
    undo_phrase_tick,
    remove_phrase,
    merge,
    add_missing,
  ] { identical(@schedule, old @schedule) }

pub Notebook is Json

// What finishing a page changed, for undoing it.
pub data Receipt { text_id: Text, position: Int, was_finished: Bool, added: Set<Text> }

// What saying that she knows a word changed, with the progress that it lost.
pub data WordTick { change: Tick, dropped: Schedule }

pub fn Notebook.new() -> Notebook { Notebook {} }

pub fn Notebook.finished_pages(self, text_id: Text) -> Set<Int> {
  @finished.get(text_id) else Set()
}

spec fn Notebook.is_finished(self, text_id: Text, position: Int) -> Bool {
  @finished.get(text_id) is some(positions) and positions.has(position)
}

spec fn Notebook.schedules_only_marked(self) -> Bool {
  every subject, _ in @schedule.all { subject.is_marked(@words, @phrases) }
}

// What's marked has the progress that it had in `earlier`, and nothing else has any.
spec fn Notebook.keeps_marked_of(self, earlier: Schedule) -> Bool {
  every subject: Subject {
    @schedule.all.get(subject)
      == if subject.is_marked(@words, @phrases) { earlier.all.get(subject) } else { none }
  }
}

// What's marked has the progress that it had in `own`, or else what it has in `offered`.
spec fn Notebook.fills_in(self, own: Schedule, offered: Schedule) -> Bool {
  every subject: Subject {
    @schedule.all.get(subject)
      == if not subject.is_marked(@words, @phrases) {
        none
      } else if own.has(subject.item(@words.grouping), @words.grouping) {
        own.all.get(subject)
      } else {
        offered.all.get(subject)
      }
  }
}

// Whether it's marked and has a meaning, which makes it something to practice.
pub fn Notebook.is_item(self, subject: Subject) -> Bool {
  match subject {
    :word(form) =>
      @words.is_marked(form) and @meanings.is_written(@words.grouping.word(form), @words.grouping)
    :phrase(pieces) => not @phrases.is_known(pieces) and not @phrases.meaning(pieces).is_blank()
  }
}

pub fn Notebook.progress_of(self, subject: Subject) -> Progress? {
  @schedule.by_item(@words.grouping).get(subject.item(@words.grouping))
}

// Returns the item's new progress, or none if the answer doesn't count.
pub fn Notebook.answer(edit self, subject: Subject, given: Answer, today: DayNumber) -> Progress? {
  spec before = old self

  // Practice never decides what she knows.
  claim identical(self, Notebook { ..before, schedule: @schedule })

  claim (result is not none)
    == (before.is_item(subject) and progress.is_due(before.progress_of(subject), today))
  claim if result is some(made) {
    made == progress.after(before.progress_of(subject), given, today)
      and @progress_of(subject) == made
  } else {
    identical(self, before)
  }

  claim every other: Subject {
    other.item(@words.grouping) == subject.item(@words.grouping)
      or @schedule.all.get(other) == before.schedule.all.get(other)
  }

  earlier = @progress_of(subject)
  if not @is_item(subject) or not progress.is_due(earlier, today) { return none }

  made = progress.after(earlier, given, today)
  @schedule.set(subject, made, @words.grouping)
  made
}

pub fn Notebook.set_standing(edit self, form: Text, standing: Standing) {
  claim identical(self, Notebook { ..old self, words: @words, schedule: @schedule })
  claim if standing == :marked {
    @schedule == old @schedule
  } else {
    @keeps_marked_of(old @schedule)
  }

  claim every other: Text {
    @words.standing(other)
      == if @words.grouping.are_grouped(other, form) {
        standing
      } else {
        (old @words).standing(other)
      }
  }

  claim every other in @words.known {
    (old @words.known).has(other) or (other == form and standing == :known)
  }

  @words.set_standing(form, standing)
  if standing != :marked { @schedule.drop_unmarked(@words, @phrases) }
}

pub fn Notebook.tick(edit self, form: Text) -> WordTick {
  claim identical(self, Notebook { ..old self, words: @words, schedule: @schedule })
  claim @keeps_marked_of(old @schedule)
  claim every other: Text {
    @words.standing(other)
      == if @words.grouping.are_grouped(other, form) {
        :known
      } else {
        (old @words).standing(other)
      }
  }

  claim every other in @words.known { (old @words.known).has(other) or other == form }

  claim @words.known.has_all(old @words.known) and result.change.form == form
  claim result.change.was_known == (old @words.known).has(form)
  claim every other: Text {
    (old @words.marked).has(other) == (@words.marked.has(other) or result.change.marks.has(other))
  }

  spec before = old self
  claim every subject, _ in before.schedule.all {
    subject.is_marked(@words, @phrases)
      or result.dropped.has(subject.item(@words.grouping), @words.grouping)
  }

  claim every subject, made in result.dropped.all {
    before.schedule.gives(subject.item(@words.grouping), made, @words.grouping)
  }

  change = @words.tick(form)
  dropped = @schedule.drop_unmarked(@words, @phrases)
  prove every subject, made in dropped.all { before.schedule.all.get(subject) == made }

  // She may separate its forms before she presses Undo.
  WordTick { change, dropped: dropped.beside(@meanings, @words.grouping) }
}

// Progress that she has made since is kept, as a mark is.
pub fn Notebook.undo_tick(edit self, made: WordTick) {
  claim every form: Text {
    @words.marked.has(form) == ((old @words.marked).has(form) or made.change.marks.has(form))
  }

  claim every form: Text {
    @words.known.has(form)
      == ((old @words.known).has(form) and (form != made.change.form or made.change.was_known))
  }

  claim identical(@phrases, old @phrases) and identical(@words.grouping, old @words.grouping)
  claim @fills_in(old @schedule, made.dropped)

  @words.undo_tick(made.change)
  @schedule.add_missing(made.dropped, @words.grouping)
  @schedule.drop_unmarked(@words, @phrases)
}

// Undoing a tick at once leaves every form as it was.
pub fn undo_tick_restores(before: Notebook, form: Text) -> Bool {
  claim result

  var after = copy before
  after.undo_tick(after.tick(form))
  after.words == before.words
}

// It also brings back the progress of every item, though a word's may be on another of its forms.
pub fn undo_tick_restores_progress(before: Notebook, form: Text) -> ProofOnly<Bool> {
  proved require before.schedules_only_marked()
  claim result

  var after = copy before
  made = after.tick(form)
  spec ticked = after
  after.undo_tick(made)
  proof schedule.same_marks(after.words, before.words, before.phrases)
  proof putting_back(after, before.schedule, ticked.schedule, made.dropped)
  proof_only(after.schedule.is_same_as(before.schedule, before.words.grouping))
}

// If a schedule was divided into what was kept and what was dropped, the two make it up again.
proof fn putting_back(after: Notebook, whole: Schedule, kept: Schedule, dropped: Schedule) {
  spec grouping = after.words.grouping

  require after.fills_in(kept, dropped)
  require every subject, _ in whole.all {
    subject.is_marked(after.words, after.phrases)
      and (kept.all.has(subject) or dropped.has(subject.item(grouping), grouping))
  }

  require every subject, made in kept.all { whole.all.get(subject) == made }
  require every subject, made in dropped.all { whole.gives(subject.item(grouping), made, grouping) }

  claim after.schedule.is_same_as(whole, grouping)

  prove every a: Subject, b: Subject {
    a.item(grouping) != b.item(grouping)
      or a.is_marked(after.words, after.phrases) == b.is_marked(after.words, after.phrases)
  }

  prove every subject, _ in kept.all { after.schedule.all.has(subject) }
  prove every subject, _ in dropped.all { after.schedule.has(subject.item(grouping), grouping) }
}

pub fn undo_phrase_tick_restores_progress(before: Notebook, pieces: Pieces) -> Bool {
  proved require before.schedules_only_marked()
  claim result

  var after = copy before
  after.undo_phrase_tick(pieces, after.set_phrase_known(pieces, true))
  after.schedule == before.schedule
}

pub fn Notebook.separate(edit self, made: Separation) {
  claim identical(self, Notebook { ..old self, words: @words, schedule: @schedule })
  claim identical(@words.known, old @words.known) and identical(@words.marked, old @words.marked)
  claim every a: Text, b: Text {
    @words.grouping.are_separated(a, b)
      == ((old @words.grouping).are_separated(a, b) or made.divides(a, b))
  }

  claim every a: Text, b: Text {
    not @words.grouping.are_grouped(a, b) or (old @words.grouping).are_grouped(a, b)
  }

  // A word's progress goes on the form with its meaning, and lasts if that side is marked.
  claim @keeps_marked_of((old @schedule).beside(@meanings, old @words.grouping))

  @schedule = @schedule.beside(@meanings, @words.grouping)
  @words.separate(made)
  @schedule.drop_unmarked(@words, @phrases)
}

// Makes two words one, or else returns why it can't.
pub fn Notebook.join(edit self, wanted: Join, today: DayNumber) -> Obstacle? {
  spec before = old self
  spec apart = before.words.grouping
  claim (result is none)
    == not (apart.are_grouped(wanted.form, wanted.other) or apart.would_regroup(wanted))
  claim if result is none {
    @words.grouping.is_join_of(apart, wanted)
  } else {
    identical(self, before)
  }

  // She loses no mark and no meaning, and her phrases stay as they are.
  claim identical(self, Notebook { ..before, words: @words, schedule: @schedule })
  claim identical(@words.marked, before.words.marked)
    and identical(@words.known, before.words.known)
  claim every form: Text {
    @words.standing(form)
      == if result is none and apart.is_in(wanted, form) {
        before.words.joint_standing(wanted)
      } else {
        before.words.standing(form)
      }
  }

  claim result is not none
    or @schedule.is_soonest_of(before.schedule.beside(@meanings, apart), @words.grouping, today)

  if @words.grouping.obstacle(wanted) is some(obstacle) { return obstacle }

  @schedule = @schedule.beside(@meanings, @words.grouping)
  prove not before.schedules_only_marked() or @schedules_only_marked()
  @words.join(wanted)
  @schedule.keep_soonest(@words.grouping, today)
  proof words.joined_standings(@words, before.words, wanted)
  prove every subject: Subject {
    subject.is_marked(@words, @phrases) or not subject.is_marked(before.words, @phrases)
  }

  none
}

// Returns the phrase's name, which may be another form of it that she linked before.
pub fn Notebook.link(edit self, pieces: Pieces, gap: Size, take origin: Origin? = none) -> Pieces {
  claim @phrases.all.has(result) and not @phrases.is_known(result)
  claim phrases.words_of(result, @words.grouping) == phrases.words_of(pieces, @words.grouping)
  claim @phrases.all.get(result) is some(phrase) and phrase.origin == origin
  claim every other: Pieces {
    other == result or @phrases.all.get(other) == (old @phrases.all).get(other)
  }

  @phrases.link(pieces, gap, @words.grouping, origin)
}

// Returns the progress that the phrase lost.
pub fn Notebook.set_phrase_known(edit self, pieces: Pieces, is_known: Bool) -> ignorable Schedule {
  // Its pieces count as understood where it's found, but no word's standing changes.
  claim identical(self, Notebook { ..old self, phrases: @phrases, schedule: @schedule })
  claim @keeps_marked_of(old @schedule)
  claim every other: Pieces {
    @phrases.is_known(other)
      == if other == pieces {
        is_known and (old @phrases.all).has(pieces)
      } else {
        (old @phrases).is_known(other)
      }
  }

  claim every other: Pieces { @phrases.all.has(other) == (old @phrases.all).has(other) }
  claim every subject: Subject {
    result.all.get(subject)
      == if subject.is_marked(@words, @phrases) { none } else { (old @schedule.all).get(subject) }
  }

  @phrases.set_known(pieces, is_known)
  @schedule.drop_unmarked(@words, @phrases)
}

// Undoes saying that she knows a phrase, given what `set_phrase_known` returned.
pub fn Notebook.undo_phrase_tick(edit self, pieces: Pieces, dropped: Schedule) {
  claim identical(self, Notebook { ..old self, phrases: @phrases, schedule: @schedule })
  claim every other: Pieces {
    @phrases.all.has(other) == (old @phrases.all).has(other)
      and @phrases.is_known(other) == (other != pieces and (old @phrases).is_known(other))
  }

  claim @fills_in(old @schedule, dropped)

  @phrases.set_known(pieces, false)
  @schedule.add_missing(dropped, @words.grouping)
  @schedule.drop_unmarked(@words, @phrases)
}

pub fn Notebook.write_phrase_meaning(edit self, pieces: Pieces, text: Text) {
  claim every name, phrase in old @phrases.all {
    @phrases.all.get(name)
      == if name == pieces { Phrase { ..phrase, meaning: text } } else { phrase }
  }

  @phrases.write_meaning(pieces, text)
}

pub fn Notebook.set_separable(edit self, pieces: Pieces, is_separable: Bool) {
  @phrases.set_separable(pieces, is_separable)
}

pub fn Notebook.remove_phrase(edit self, pieces: Pieces) {
  claim every name: Pieces {
    @phrases.all.get(name) == if name == pieces { none } else { (old @phrases.all).get(name) }
  }

  claim @keeps_marked_of(old @schedule)

  @phrases.remove(pieces)
  @schedule.drop_unmarked(@words, @phrases)
}

pub fn Notebook.forget_progress(edit self, text_id: Text) {
  claim identical(self, Notebook { ..old self, finished: @finished })
  claim every id: Text, at: Int {
    @is_finished(id, at) == ((old self).is_finished(id, at) and id != text_id)
  }

  @finished.swap_remove(text_id)
}

// Writing a word's first meaning marks it, since she wouldn't explain a word that she knows. If
// it's marked already, this form gets a mark too, which stays with the meaning in a separation.
pub fn Notebook.write_meaning(edit self, form: Text, text: Text) {
  spec before = old self
  spec is_first =
    not before.meanings.is_written(before.words.grouping.word(form), before.words.grouping)
  claim @meanings.is_rewrite_of(before.meanings, form, text, @words.grouping)
  claim if not text.is_blank() and (is_first or before.words.standing(form) == :marked) {
    @words.marked.has(form)
  } else {
    identical(@words, before.words)
  }

  claim every other: Text {
    @words.grouping.are_grouped(other, form)
      or @words.standing(other) == before.words.standing(other)
  }

  claim before.words.known.has_all(@words.known) and @words.marked.has_all(before.words.marked)

  needs_mark = not text.is_blank()
    and (@words.is_marked(form)
      or not @meanings.is_written(@words.grouping.word(form), @words.grouping))
  @meanings.write(form, text, @words.grouping)
  if needs_mark { @words.set_standing(form, :marked) }
}

// Whichever forms she goes on to separate, the form that she wrote on shows what she wrote.
pub fn meaning_stays(
  before: Notebook,
  form: Text,
  text: Text,
  made: Separation,
) -> ProofOnly<Bool> {
  claim result

  var after = copy before
  after.write_meaning(form, text)
  after.separate(made)
  shown = copy after.meanings.by_word(after.words.grouping).get(after.words.grouping.word(form))
  proof_only(text.is_empty() or shown == Meaning { form, text })
}

pub fn Notebook.finish_page(edit self, text_id: Text, position: Int, page: Page) -> Receipt {
  spec before = old self
  spec left_unmarked =
    before.forms_outside_phrases(page).filter(form => before.words.standing(form) != :marked)
  claim every form: Text {
    @words.known.has(form) == (before.words.known.has(form) or left_unmarked.has(form))
  }

  claim every form in left_unmarked { page.has_form(form) and @words.standing(form) == :known }
  claim every form: Text {
    left_unmarked.has(form)
      == (before.stands_free(form, page.sentences) and before.words.standing(form) != :marked)
  }

  // No word becomes known unless she had one of its forms in front of her.
  claim every form: Text {
    if @words.standing(form) == :known and before.words.standing(form) != :known {
      any seen: Text {
        page.has_form(seen) and @words.grouping.are_grouped(seen, form)
      }
    }
  }

  // She loses nothing by turning a page, and no phrase becomes known by it.
  claim every form: Text {
    before.words.standing(form) == :new or @words.standing(form) == before.words.standing(form)
  }

  claim identical(@phrases, before.phrases) and identical(@meanings, before.meanings)
  claim identical(@words.grouping, before.words.grouping)
    and identical(@words.marked, before.words.marked)
  claim every id: Text, at: Int {
    @is_finished(id, at) == (before.is_finished(id, at) or (id == text_id and at == position))
  }

  // The receipt has just what changed.
  claim result.text_id == text_id and result.position == position
  claim result.was_finished == before.is_finished(text_id, position)
  claim every form: Text {
    result.added.has(form) == (@words.known.has(form) and not before.words.known.has(form))
  }

  added = @words.read_past(@forms_outside_phrases(page))
  was_finished = not @finished.get_or_insert(text_id, Set()).add(position)
  Receipt { text_id, position, was_finished, added }
}

// Whether these sentences have this form somewhere that isn't a piece of a marked phrase.
spec fn Notebook.stands_free(self, form: Text, sentences: [Sentence]) -> Bool {
  any sentence in sentences {
    any at, token in sentence.tokens {
      token.form == form and not @is_in_marked_phrase(sentence, at)
    }
  }
}

spec fn Notebook.is_in_marked_phrase(self, sentence: Sentence, at: Int) -> Bool {
  words = sentence.tokens.map(token => @words.grouping.word(token.form))
  Finder(@phrases, @words.grouping)
    .find(words)
    .any(found => not found.is_known and found.positions.has(at))
}

// She may have marked "give up" without knowing "give", so a marked phrase holds its words back.
fn Notebook.forms_outside_phrases(self, page: Page) -> List<Text> {
  claim every form in result { page.has_form(form) }
  claim every form: Text { result.has(form) == @stands_free(form, page.sentences) }

  finder = Finder(@phrases, @words.grouping)
  var forms = List<Text>()
  for number, sentence in page.sentences {
    invariant every form: Text {
      forms.has(form) == @stands_free(form, page.sentences[..number])
    }

    spec earlier = forms
    found = finder.find(sentence.tokens.map(token => @words.grouping.word(token.form)))
    for at, token in sentence.tokens {
      invariant every form: Text {
        forms.has(form)
          == (earlier.has(form) or any done in 0..at {
            sentence.tokens[done].form == form and not @is_in_marked_phrase(sentence, done)
          })
      }

      if not found.any(phrase => phrase.holds_back(at)) { forms.push(token.form) }
    }
  }

  forms
}

pub fn Notebook.undo_finish(edit self, receipt: Receipt) {
  claim (old @words.known).has_all(@words.known)
  claim identical(@phrases, old @phrases) and identical(@words.grouping, old @words.grouping)
  claim identical(@words.marked, old @words.marked) and identical(@meanings, old @meanings)
  claim every form: Text {
    @words.known.has(form) == ((old @words.known).has(form) and not receipt.added.has(form))
  }

  claim every id: Text, at: Int {
    is_undone = id == receipt.text_id and at == receipt.position and not receipt.was_finished
    @is_finished(id, at) == ((old self).is_finished(id, at) and not is_undone)
  }

  // Whatever she has done since, a marked word stays marked, and no word becomes known.
  claim every form: Text {
    @words.standing(form) == (old @words).standing(form)
      or ((old @words).standing(form) == :known and @words.standing(form) == :new)
  }

  @words.take_back(receipt.added)
  if not receipt.was_finished and edit @finished.get(receipt.text_id) is some(positions) {
    positions.swap_remove(receipt.position)
  }
}

// Undoing a finish at once leaves her knowing what she knew, with the same pages to read.
pub fn undo_finish_restores(
  before: Notebook,
  text_id: Text,
  position: Int,
  page: Page,
) -> ProofOnly<Bool> {
  claim result

  var after = copy before
  after.undo_finish(after.finish_page(text_id, position, page))
  proof_only(
    after.words == before.words
      and every id: Text, at: Int { after.is_finished(id, at) == before.is_finished(id, at) },
  )
}

// Opens a copy, and then makes its joins as if she had made them here. In the other order, what's
// here for one of two words would hide the copy's mark and meaning for the other.
pub fn Notebook.merge(edit self, other: Notebook, today: DayNumber) {
  spec before = old self
  spec filled = before.filled_from(other)
  claim identical(self, Notebook { ..filled, words: @words, schedule: @schedule })
  claim @words.has_joined(filled.words, other.words.grouping.joins)

  // Whatever the copy has joined, she loses no mark, and nothing that she has learned is new again.
  claim every form in filled.words.marked { @words.standing(form) == :marked }
  claim every form in before.words.known { @words.standing(form) != :new }

  // No item loses its progress by a join or is put off by one, and none is made up.
  claim every subject, made in filled.schedule.all {
    @progress_of(subject) is some(kept) and not made.is_before(kept, today)
  }

  claim every subject, kept in @schedule.all {
    kept
      == if filled.schedule.has(subject.item(filled.words.grouping), filled.words.grouping) {
        filled.schedule.all.get(subject)
      } else {
        other.progress_for(@phrases, filled.words.grouping).all.get(subject)
      }
  }

  @add_missing(other)
  prove identical(self, filled) and @words.known.has_all(before.words.known)

  // The copy's progress may be on a form that's marked only once it's joined.
  @schedule.add_missing(other.progress_for(@phrases, @words.grouping), @words.grouping)
  @words.join_all(other.words.grouping.joins)
  @schedule.drop_unmarked(@words, @phrases)
  prove every subject, made in filled.schedule.all { @schedule.all.get(subject) == made }
  @schedule.keep_soonest(@words.grouping, today)
}

fn Notebook.filled_from(self, other: Notebook) -> Notebook {
  var filled = copy self
  filled.add_missing(other)
  filled
}

// A copy's progress, for a device that has these phrases and groups forms this way.
fn Notebook.progress_for(self, here: Phrases, grouping: Grouping) -> Schedule {
  @schedule.beside(@meanings, @words.grouping).named_as(here, @phrases, grouping)
}

// Takes all of a copy but its joins. Where the two disagree, this device wins.
fn Notebook.add_missing(edit self, other: Notebook) {
  spec before = old self
  claim every a: Text, b: Text {
    @words.grouping.are_separated(a, b)
      == (before.words.grouping.are_separated(a, b) or other.words.grouping.are_separated(a, b))
  }

  // Once the separations of both are made, the copy decides only the words that are new here.
  claim every form: Text {
    here = before.words.standing_under(@words.grouping, form)
    @words.standing(form)
      == if here == :new { other.words.standing_under(@words.grouping, form) } else { here }
  }

  // Whatever the copy says, she loses no mark, and no form that she has learned.
  claim every form in before.words.marked {
    @words.marked.has(form) and @words.standing(form) == :marked
  }

  claim every form in before.words.known {
    before.words.standing(form) == :marked or @words.standing(form) == :known
  }

  claim every form: Text {
    @words.known.has(form) == (before.words.known.has(form) or other.words.known.has(form))
  }

  // Whatever she had explained in the copy has a meaning that she can read here.
  claim every form, text in other.meanings.by_form {
    text.is_blank() or @meanings.is_written(@words.grouping.word(form), @words.grouping)
  }

  claim every pieces, phrase in other.phrases.all {
    phrase.meaning.is_blank() or @phrases.is_explained(pieces, @words.grouping)
  }

  claim @meanings.is_merge_of(before.meanings, other.meanings, @words.grouping)
  claim @phrases.is_merge_of(before.phrases, other.phrases, @words.grouping)
  claim every text_id: Text, position: Int {
    @is_finished(text_id, position)
      == (before.is_finished(text_id, position) or other.is_finished(text_id, position))
  }

  // An item keeps the progress that it has here, and takes the copy's only if it has none.
  claim @fills_in(
    before.schedule.beside(before.meanings, before.words.grouping),
    other.progress_for(@phrases, @words.grouping),
  )

  @schedule = @schedule.beside(@meanings, @words.grouping)
  @words.merge(other.words)
  @meanings.merge(other.meanings, @words.grouping)
  @phrases.merge(other.phrases, @words.grouping)
  @schedule.add_missing(other.progress_for(@phrases, @words.grouping), @words.grouping)
  @schedule.drop_unmarked(@words, @phrases)
  for text_id, positions in other.finished {
    invariant every id: Text, position: Int {
      @is_finished(id, position)
        == (before.is_finished(id, position)
          or (other.is_finished(id, position) and not _rest.has(id)))
    }

    @finished.get_or_insert(text_id, Set()).add_all(positions)
  }
}
