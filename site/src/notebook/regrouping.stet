// Separating the forms of a word, and joining two words.
part of notebook

pub fn Notebook.separate(edit self, made: Separation) {
  claim identical(self, Notebook { ..old self, words: @words, schedule: @schedule })
  claim identical(@words.known, old @words.known) and identical(@words.marked, old @words.marked)
  claim every a: Text, b: Text {
    @words.grouping.are_separated(a, b)
      == ((old @words.grouping).are_separated(a, b) or made.keeps_apart(a, b))
  }

  claim every a: Text, b: Text {
    not @words.grouping.are_grouped(a, b) or (old @words.grouping).are_grouped(a, b)
  }

  // A word's progress goes on the form with its meaning, and lasts if that side is marked.
  claim @keeps_marked_of((old @schedule).beside(@meanings, old @words.grouping))

  @schedule = @schedule.beside(@meanings, @words.grouping)
  @words.separate(made)
  @schedule.drop_unmarked(@words, @phrases)
}

// Makes two words one, or else returns why it can't.
pub fn Notebook.join(edit self, wanted: Join, today: DayNumber) -> Obstacle? {
  spec before = old self
  spec apart = before.words.grouping
  claim (result is none)
    == not (apart.are_grouped(wanted.form, wanted.other) or apart.would_regroup(wanted))
  claim if result is none {
    @words.grouping.is_join_of(apart, wanted)
  } else {
    identical(self, before)
  }

  // She loses no mark and no meaning, and her phrases stay as they are.
  claim identical(self, Notebook { ..before, words: @words, schedule: @schedule })
  claim identical(@words.marked, before.words.marked)
    and identical(@words.known, before.words.known)
  claim every form: Text {
    @words.standing(form)
      == if result is none and apart.is_in(wanted, form) {
        before.words.joint_standing(wanted)
      } else {
        before.words.standing(form)
      }
  }

  claim result is not none
    or @schedule.is_soonest_of(before.schedule.beside(@meanings, apart), @words.grouping, today)

  if @words.grouping.obstacle(wanted) is some(obstacle) { return obstacle }

  @schedule = @schedule.beside(@meanings, @words.grouping)
  prove not before.schedules_only_marked() or @schedules_only_marked()
  @words.join(wanted)
  @schedule.keep_soonest(@words.grouping, today)
  proof words.joined_standings(@words, before.words, wanted)
  prove every subject: Subject {
    subject.is_marked(@words, @phrases) or not subject.is_marked(before.words, @phrases)
  }

  none
}
