// Answering a question in practice.
part of notebook

// Whether it's marked and has a meaning, which makes it something to practice.
pub fn Notebook.is_item(self, subject: Subject) -> Bool {
  match subject {
    :word(form) =>
      @words.is_marked(form) and @meanings.is_written(@words.grouping.word(form), @words.grouping)
    :phrase(pieces) => not @phrases.is_known(pieces) and not @phrases.meaning(pieces).is_blank()
  }
}

pub fn Notebook.progress_of(self, subject: Subject) -> Progress? {
  @schedule.by_item(@words.grouping).get(subject.item(@words.grouping))
}

// Returns the item's new progress, or none if the answer doesn't count.
pub fn Notebook.answer(edit self, subject: Subject, given: Answer, today: DayNumber) -> Progress? {
  spec before = old self

  // Practice never decides what she knows.
  claim identical(self, Notebook { ..before, schedule: @schedule })

  claim (result is not none)
    == (before.is_item(subject) and progress.is_due(before.progress_of(subject), today))
  claim if result is some(made) {
    made == progress.after(before.progress_of(subject), given, today)
      and @progress_of(subject) == made
  } else {
    identical(self, before)
  }

  claim every other: Subject {
    other.item(@words.grouping) == subject.item(@words.grouping)
      or @schedule.all.get(other) == before.schedule.all.get(other)
  }

  earlier = @progress_of(subject)
  if not @is_item(subject) or not progress.is_due(earlier, today) { return none }

  made = progress.after(earlier, given, today)
  @schedule.set(subject, made, @words.grouping)
  made
}
