// What she says about a phrase.
part of notebook

// Returns the phrase's name, which may be another form of it that she linked before.
pub fn Notebook.link(edit self, pieces: Pieces, gap: Size, take origin: Origin? = none) -> Pieces {
  claim @phrases.all.has(result) and not @phrases.is_known(result)
  claim phrases.words_of(result, @words.grouping) == phrases.words_of(pieces, @words.grouping)
  claim @phrases.all.get(result) is some(phrase) and phrase.origin == origin
  claim every other: Pieces {
    other == result or @phrases.all.get(other) == (old @phrases.all).get(other)
  }

  @phrases.link(pieces, gap, @words.grouping, origin)
}

pub fn Notebook.write_phrase_meaning(edit self, pieces: Pieces, text: Text) {
  claim every name, phrase in old @phrases.all {
    @phrases.all.get(name)
      == if name == pieces { Phrase { ..phrase, meaning: text } } else { phrase }
  }

  @phrases.write_meaning(pieces, text)
}

pub fn Notebook.set_separable(edit self, pieces: Pieces, is_separable: Bool) {
  @phrases.set_separable(pieces, is_separable)
}

pub fn Notebook.remove_phrase(edit self, pieces: Pieces) {
  claim every name: Pieces {
    @phrases.all.get(name) == if name == pieces { none } else { (old @phrases.all).get(name) }
  }

  claim @keeps_marked_of(old @schedule)

  @phrases.remove(pieces)
  @schedule.drop_unmarked(@words, @phrases)
}

// Returns the progress that the phrase lost.
pub fn Notebook.set_phrase_known(edit self, pieces: Pieces, is_known: Bool) -> ignorable Schedule {
  // Its pieces count as understood where it's found, but no word's standing changes.
  claim identical(self, Notebook { ..old self, phrases: @phrases, schedule: @schedule })
  claim @keeps_marked_of(old @schedule)
  claim every other: Pieces {
    @phrases.is_known(other)
      == if other == pieces {
        is_known and (old @phrases.all).has(pieces)
      } else {
        (old @phrases).is_known(other)
      }
  }

  claim every other: Pieces { @phrases.all.has(other) == (old @phrases.all).has(other) }
  claim every subject: Subject {
    result.all.get(subject)
      == if subject.is_marked(@words, @phrases) { none } else { (old @schedule.all).get(subject) }
  }

  @phrases.set_known(pieces, is_known)
  @schedule.drop_unmarked(@words, @phrases)
}

// Undoes saying that she knows a phrase, given what `set_phrase_known` returned.
pub fn Notebook.undo_phrase_tick(edit self, pieces: Pieces, dropped: Schedule) {
  claim identical(self, Notebook { ..old self, phrases: @phrases, schedule: @schedule })
  claim every other: Pieces {
    @phrases.all.has(other) == (old @phrases.all).has(other)
      and @phrases.is_known(other) == (other != pieces and (old @phrases).is_known(other))
  }

  claim @fills_in(old @schedule, dropped)

  @phrases.set_known(pieces, false)
  @schedule.add_missing(dropped, @words.grouping)
  @schedule.drop_unmarked(@words, @phrases)
}

// The rest of this file is only for proofs. The page calls none of it.

// Undoing that at once brings back the progress of every item.
pub fn undo_phrase_tick_restores_progress(before: Notebook, pieces: Pieces) -> ProofOnly<Bool> {
  proved require before.schedules_only_marked()
  claim result

  var after = copy before
  after.undo_phrase_tick(pieces, after.set_phrase_known(pieces, true))
  proof_only(after.schedule == before.schedule)
}
