// Choosing a word's standing, and undoing "I know it".
part of notebook

// What saying that she knows a word changed, with the progress that it lost.
pub data WordTick { change: Tick, dropped: Schedule }

pub fn Notebook.set_standing(edit self, form: Text, standing: Standing) {
  claim identical(self, Notebook { ..old self, words: @words, schedule: @schedule })
  claim if standing == :marked {
    @schedule == old @schedule
  } else {
    @keeps_marked_of(old @schedule)
  }

  claim every other: Text {
    @words.standing(other)
      == if @words.grouping.are_grouped(other, form) {
        standing
      } else {
        (old @words).standing(other)
      }
  }

  claim every other in @words.known {
    (old @words.known).has(other) or (other == form and standing == :known)
  }

  @words.set_standing(form, standing)
  if standing != :marked { @schedule.drop_unmarked(@words, @phrases) }
}

pub fn Notebook.tick(edit self, form: Text) -> WordTick {
  claim identical(self, Notebook { ..old self, words: @words, schedule: @schedule })
  claim @keeps_marked_of(old @schedule)
  claim every other: Text {
    @words.standing(other)
      == if @words.grouping.are_grouped(other, form) {
        :known
      } else {
        (old @words).standing(other)
      }
  }

  claim every other in @words.known { (old @words.known).has(other) or other == form }

  claim @words.known.has_all(old @words.known) and result.change.form == form
  claim result.change.was_known == (old @words.known).has(form)
  claim every other: Text {
    (old @words.marked).has(other) == (@words.marked.has(other) or result.change.marks.has(other))
  }

  spec before = old self
  claim every subject, _ in before.schedule.all {
    subject.is_marked(@words, @phrases)
      or result.dropped.has(subject.item(@words.grouping), @words.grouping)
  }

  claim every subject, made in result.dropped.all {
    before.schedule.gives(subject.item(@words.grouping), made, @words.grouping)
  }

  change = @words.tick(form)
  dropped = @schedule.drop_unmarked(@words, @phrases)
  prove every subject, made in dropped.all { before.schedule.all.get(subject) == made }

  // She may separate its forms before she presses Undo.
  WordTick { change, dropped: dropped.beside(@meanings, @words.grouping) }
}

// Progress that she has made since is kept, as a mark is.
pub fn Notebook.undo_tick(edit self, made: WordTick) {
  claim every form: Text {
    @words.marked.has(form) == ((old @words.marked).has(form) or made.change.marks.has(form))
  }

  claim every form: Text {
    @words.known.has(form)
      == ((old @words.known).has(form) and (form != made.change.form or made.change.was_known))
  }

  claim identical(@phrases, old @phrases) and identical(@words.grouping, old @words.grouping)
  claim @fills_in(old @schedule, made.dropped)

  @words.undo_tick(made.change)
  @schedule.add_missing(made.dropped, @words.grouping)
  @schedule.drop_unmarked(@words, @phrases)
}

// The rest of this file is only for proofs. The page calls none of it.

// Undoing a tick at once leaves every form as it was.
pub fn undo_tick_restores(before: Notebook, form: Text) -> ProofOnly<Bool> {
  claim result

  var after = copy before
  after.undo_tick(after.tick(form))
  proof_only(after.words == before.words)
}

// It also brings back the progress of every item, though a word's may be on another of its forms.
pub fn undo_tick_restores_progress(before: Notebook, form: Text) -> ProofOnly<Bool> {
  proved require before.schedules_only_marked()
  claim result

  var after = copy before
  made = after.tick(form)
  spec ticked = after
  after.undo_tick(made)
  proof schedule.same_marks(after.words, before.words, before.phrases)
  proof putting_back(after, before.schedule, ticked.schedule, made.dropped)
  proof_only(after.schedule.is_same_as(before.schedule, before.words.grouping))
}

// If a schedule was divided into what was kept and what was dropped, the two make it up again.
proof fn putting_back(after: Notebook, whole: Schedule, kept: Schedule, dropped: Schedule) {
  spec grouping = after.words.grouping

  require after.fills_in(kept, dropped)
  require every subject, _ in whole.all {
    subject.is_marked(after.words, after.phrases)
      and (kept.all.has(subject) or dropped.has(subject.item(grouping), grouping))
  }

  require every subject, made in kept.all { whole.all.get(subject) == made }
  require every subject, made in dropped.all { whole.gives(subject.item(grouping), made, grouping) }

  claim after.schedule.is_same_as(whole, grouping)

  prove every a: Subject, b: Subject {
    a.item(grouping) != b.item(grouping)
      or a.is_marked(after.words, after.phrases) == b.is_marked(after.words, after.phrases)
  }

  prove every subject, _ in kept.all { after.schedule.all.has(subject) }
  prove every subject, _ in dropped.all { after.schedule.has(subject.item(grouping), grouping) }
}
