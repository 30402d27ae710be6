// Opening a copy.
part of notebook

// Opens a copy, and then makes its joins as if she had made them here. In the other order, what's
// here for one of two words would hide the copy's mark and meaning for the other.
pub fn Notebook.merge(edit self, other: Notebook, today: DayNumber) {
  spec before = old self
  spec filled = before.filled_from(other)
  claim identical(self, Notebook { ..filled, words: @words, schedule: @schedule })
  claim @words.has_joined(filled.words, other.words.grouping.joins)

  // Whatever the copy has joined, she loses no mark, and nothing that she has learned is new again.
  claim every form in filled.words.marked { @words.standing(form) == :marked }
  claim every form in before.words.known { @words.standing(form) != :new }

  // No item loses its progress by a join or is put off by one, and none is made up.
  claim every subject, made in filled.schedule.all {
    @progress_of(subject) is some(kept) and not made.is_before(kept, today)
  }

  claim every subject, kept in @schedule.all {
    kept
      == if filled.schedule.has(subject.item(filled.words.grouping), filled.words.grouping) {
        filled.schedule.all.get(subject)
      } else {
        other.progress_for(@phrases, filled.words.grouping).all.get(subject)
      }
  }

  @add_missing(other)
  prove identical(self, filled) and @words.known.has_all(before.words.known)

  // The copy's progress may be on a form that's marked only once it's joined.
  @schedule.add_missing(other.progress_for(@phrases, @words.grouping), @words.grouping)
  @words.join_all(other.words.grouping.joins)
  @schedule.drop_unmarked(@words, @phrases)
  prove every subject, made in filled.schedule.all { @schedule.all.get(subject) == made }
  @schedule.keep_soonest(@words.grouping, today)
}

fn Notebook.filled_from(self, other: Notebook) -> Notebook {
  var filled = copy self
  filled.add_missing(other)
  filled
}

// A copy's progress, for a device that has these phrases and groups forms this way.
fn Notebook.progress_for(self, here: Phrases, grouping: Grouping) -> Schedule {
  @schedule.beside(@meanings, @words.grouping).named_as(here, @phrases, grouping)
}

// Takes all of a copy but its joins. Where the two disagree, this device wins.
fn Notebook.add_missing(edit self, other: Notebook) {
  spec before = old self
  claim every a: Text, b: Text {
    @words.grouping.are_separated(a, b)
      == (before.words.grouping.are_separated(a, b) or other.words.grouping.are_separated(a, b))
  }

  // Once the separations of both are made, the copy decides only the words that are new here.
  claim every form: Text {
    here = before.words.standing_under(@words.grouping, form)
    @words.standing(form)
      == if here == :new { other.words.standing_under(@words.grouping, form) } else { here }
  }

  // Whatever the copy says, she loses no mark, and no form that she has learned.
  claim every form in before.words.marked {
    @words.marked.has(form) and @words.standing(form) == :marked
  }

  claim every form in before.words.known {
    before.words.standing(form) == :marked or @words.standing(form) == :known
  }

  claim every form: Text {
    @words.known.has(form) == (before.words.known.has(form) or other.words.known.has(form))
  }

  // Whatever she had explained in the copy has a meaning that she can read here.
  claim every form, text in other.meanings.by_form {
    text.is_blank() or @meanings.is_written(@words.grouping.word(form), @words.grouping)
  }

  claim every pieces, phrase in other.phrases.all {
    phrase.meaning.is_blank() or @phrases.is_explained(pieces, @words.grouping)
  }

  claim @meanings.is_merge_of(before.meanings, other.meanings, @words.grouping)
  claim @phrases.is_merge_of(before.phrases, other.phrases, @words.grouping)
  claim every text_id: Text, position: Int {
    @is_finished(text_id, position)
      == (before.is_finished(text_id, position) or other.is_finished(text_id, position))
  }

  // An item keeps the progress that it has here, and takes the copy's only if it has none.
  claim @fills_in(
    before.schedule.beside(before.meanings, before.words.grouping),
    other.progress_for(@phrases, @words.grouping),
  )

  @schedule = @schedule.beside(@meanings, @words.grouping)
  @words.merge(other.words)
  @meanings.merge(other.meanings, @words.grouping)
  @phrases.merge(other.phrases, @words.grouping)
  @schedule.add_missing(other.progress_for(@phrases, @words.grouping), @words.grouping)
  @schedule.drop_unmarked(@words, @phrases)
  for text_id, positions in other.finished {
    invariant every id: Text, position: Int {
      @is_finished(id, position)
        == (before.is_finished(id, position)
          or (other.is_finished(id, position) and not _rest.has(id)))
    }

    @finished.get_or_insert(text_id, Set()).add_all(positions)
  }
}
