// Opening a copy, which takes two steps. First all but its joins is merged into this notebook, and
// then its joins are made as if she had made them here. In the other order, what's here for one of
// two words would hide the copy's mark and meaning for the other.
part of notebook

// The claims here are about the second step, and `merged` is the notebook after the first.
pub fn Notebook.open_copy(edit self, other: Notebook, today: DayNumber) {
  spec before = old self
  spec merged = before.after_first_step(other)
  claim identical(self, Notebook { ..merged, words: @words, schedule: @schedule })
  claim @words.has_joined(merged.words, other.words.grouping.joins)

  // Whatever the copy has joined, she loses no mark, and nothing that she has learned is new again.
  claim every form in merged.words.marked { @words.standing(form) == :marked }
  claim every form in before.words.known { @words.standing(form) != :new }

  // No item loses its progress by a join or is put off by one, and none is made up.
  claim every subject, made in merged.schedule.all {
    @progress_of(subject) is some(kept) and not made.is_before(kept, today)
  }

  claim every subject, kept in @schedule.all {
    kept
      == if merged.schedule.has(subject.item(merged.words.grouping), merged.words.grouping) {
        merged.schedule.all.get(subject)
      } else {
        other.offered_schedule(@phrases, merged.words.grouping).all.get(subject)
      }
  }

  @merge_all_but_joins(other)
  prove identical(self, merged) and @words.known.has_all(before.words.known)

  // The copy's progress may be on a form that's marked only once it's joined.
  @schedule.add_missing(other.offered_schedule(@phrases, @words.grouping), @words.grouping)
  @words.join_all(other.words.grouping.joins)
  @schedule.drop_unmarked(@words, @phrases)
  prove every subject, made in merged.schedule.all { @schedule.all.get(subject) == made }
  @schedule.keep_soonest(@words.grouping, today)
}

// The first step. Where the two disagree, this device wins.
fn Notebook.merge_all_but_joins(edit self, other: Notebook) {
  spec before = old self
  claim every a: Text, b: Text {
    @words.grouping.are_separated(a, b)
      == (before.words.grouping.are_separated(a, b) or other.words.grouping.are_separated(a, b))
  }

  // Once the separations of both are made, the copy decides only the words that are new here.
  claim every form: Text {
    here = before.words.standing_under(@words.grouping, form)
    @words.standing(form)
      == if here == :new { other.words.standing_under(@words.grouping, form) } else { here }
  }

  // Whatever the copy says, she loses no mark, and no form that she has learned.
  claim every form in before.words.marked {
    @words.marked.has(form) and @words.standing(form) == :marked
  }

  claim every form in before.words.known {
    before.words.standing(form) == :marked or @words.standing(form) == :known
  }

  claim every form: Text {
    @words.known.has(form) == (before.words.known.has(form) or other.words.known.has(form))
  }

  // Whatever she had explained in the copy has a meaning that she can read here.
  claim every form, text in other.meanings.by_form {
    text.is_blank() or @meanings.is_written(@words.grouping.word(form), @words.grouping)
  }

  claim every pieces, phrase in other.phrases.all {
    phrase.meaning.is_blank() or @phrases.is_explained(pieces, @words.grouping)
  }

  claim @meanings.is_merge_of(before.meanings, other.meanings, @words.grouping)
  claim @phrases.is_merge_of(before.phrases, other.phrases, @words.grouping)
  claim every place: Place {
    @is_finished(place) == (before.is_finished(place) or other.is_finished(place))
  }

  // An item keeps the progress that it has here, and takes the copy's only if it has none.
  claim @fills_in(
    before.schedule.beside(before.meanings, before.words.grouping),
    other.offered_schedule(@phrases, @words.grouping),
  )

  @schedule = @schedule.beside(@meanings, @words.grouping)
  @words.merge_all_but_joins(other.words)
  @meanings.merge(other.meanings, @words.grouping)
  @phrases.merge(other.phrases, @words.grouping)
  @schedule.add_missing(other.offered_schedule(@phrases, @words.grouping), @words.grouping)
  @schedule.drop_unmarked(@words, @phrases)
  for text_id, positions in other.finished {
    invariant every place: Place {
      @is_finished(place)
        == (before.is_finished(place)
          or (other.is_finished(place) and not _rest.has(place.text_id)))
    }

    @finished.get_or_insert(text_id, Set()).add_all(positions)
  }
}

// A copy's progress, for a device that has these phrases and groups forms this way.
fn Notebook.offered_schedule(self, here: Phrases, grouping: Grouping) -> Schedule {
  @schedule.beside(@meanings, @words.grouping).named_as(here, @phrases, grouping)
}

// The rest of this file is only for proofs. The page calls none of it.

spec fn Notebook.after_first_step(self, other: Notebook) -> Notebook {
  var merged = self
  merged.merge_all_but_joins(other)
  merged
}
