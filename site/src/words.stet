// What the reader has said about single words.
//
// Each fact is kept on the form that she was looking at, and a word's standing is worked out from
// all of its forms. So when she separates "mean" from "meaning", each side keeps just what it
// earned.
import json { Json }
import ./grouping { Grouping, Join }
import ./separations { Separation }

pub type Standing = new | marked | known

pub type Words {
  pub readonly grouping: Grouping = Grouping(),
  // The forms that she said she knows, or left unmarked on a page that she finished.
  pub readonly known: Set<Text> = Set(),
  pub readonly marked: Set<Text> = Set(),
}

pub Words is Json

// What saying that she knows a word changed, for undoing it. `marks` has the forms that lost
// theirs.
pub data Tick { form: Text, was_known: Bool, marks: Set<Text> }

pub fn Words.new() -> Words { Words {} }

// A mark on any form outweighs the others, so that a join loses no mark, whichever she said last.
// This is slow, so the screens ask a Glossary, which gives the same answers.
pub fn Words.standing(self, form: Text) -> Standing {
  if @marked.any(other => @grouping.are_grouped(other, form)) { return :marked }
  if @known.any(other => @grouping.are_grouped(other, form)) { return :known }

  :new
}

// This is quicker than `standing`, since she knows many more words than she has marked.
pub fn Words.is_marked(self, form: Text) -> Bool {
  claim result == (@standing(form) == :marked)

  word = @grouping.word(form)
  @marked.has(form) or @marked.any(other => @grouping.word(other) == word)
}

// The standing that her marks and known forms would give `form`, if forms were grouped this way.
pub spec fn Words.standing_under(self, grouping: Grouping, form: Text) -> Standing {
  if @marked.any(other => grouping.are_grouped(other, form)) { return :marked }
  if @known.any(other => grouping.are_grouped(other, form)) { return :known }

  :new
}

// Gives `form`'s word this standing because she chose it. Choosing :new forgets what she had said.
pub fn Words.set_standing(edit self, form: Text, standing: Standing) {
  claim identical(@grouping, old @grouping)
  claim every other: Text {
    @standing(other)
      == if @grouping.are_grouped(other, form) { standing } else { (old self).standing(other) }
  }

  claim every other in @known {
    (old @known).has(other) or (other == form and standing == :known)
  }

  // What she says is kept on this form, and marking it takes nothing from the others.
  claim @known.has(form) == (standing == :known) and @marked.has(form) == (standing == :marked)
  claim every other: Text {
    if other != form and (standing == :marked or not @grouping.are_grouped(other, form)) {
      @known.has(other) == (old @known).has(other)
        and @marked.has(other) == (old @marked).has(other)
    }
  }

  match standing {
    :marked => {
      @known.swap_remove(form)
      @marked.add(form)
    }
    :known => {
      @marked.retain(other => not @grouping.are_grouped(other, form))
      @known.add(form)
    }
    :new => {
      @marked.retain(other => not @grouping.are_grouped(other, form))
      @known.retain(other => not @grouping.are_grouped(other, form))
    }
  }
}

// Says that she knows this word, in a way that can be undone.
pub fn Words.tick(edit self, form: Text) -> Tick {
  claim every other: Text {
    @standing(other)
      == if @grouping.are_grouped(other, form) { :known } else { (old self).standing(other) }
  }

  claim every other: Text {
    @known.has(other) == ((old @known).has(other) or other == form)
  }

  claim result.form == form and result.was_known == (old @known).has(form)
  claim every other: Text {
    (old @marked).has(other) == (@marked.has(other) or result.marks.has(other))
  }

  marks = @marked.filter(other => @grouping.are_grouped(other, form))

  tick = Tick { form, was_known: @known.has(form), marks }
  @set_standing(form, :known)
  tick
}

// Each mark goes back on the form that had it, and any that she has made since are kept.
pub fn Words.undo_tick(edit self, tick: Tick) {
  claim every form: Text {
    @marked.has(form) == ((old @marked).has(form) or tick.marks.has(form))
  }

  claim every form: Text {
    @known.has(form) == ((old @known).has(form) and (form != tick.form or tick.was_known))
  }

  @marked.add_all(tick.marks)
  if not tick.was_known { @known.swap_remove(tick.form) }
}

// Counts these forms as known, apart from any whose word is marked. Returns the ones that it added.
pub fn Words.read_past(edit self, forms: [Text]) -> Set<Text> {
  claim identical(self, Words { ..old self, known: @known })
  claim every form: Text {
    @known.has(form)
      == ((old @known).has(form) or (forms.has(form) and (old self).standing(form) != :marked))
  }

  claim every form: Text {
    result.has(form) == (@known.has(form) and not (old @known).has(form))
  }

  marked_words = Set.of(@marked.map(form => @grouping.word(form)))
  added = Set.of(
    forms.filter(form => not @known.has(form) and not marked_words.has(@grouping.word(form)))
  )
  @known.add_all(added)
  added
}

// Undoes `read_past`, given what that returned.
pub fn Words.take_back(edit self, forms: Set<Text>) {
  claim identical(self, Words { ..old self, known: @known })
  claim every form: Text {
    @known.has(form) == ((old @known).has(form) and not forms.has(form))
  }

  @known.remove_all(forms)
}

pub fn Words.separate(edit self, made: Separation) {
  claim identical(self, Words { ..old self, grouping: @grouping })
  claim every a: Text, b: Text {
    @grouping.are_separated(a, b) == ((old @grouping).are_separated(a, b) or made.keeps_apart(a, b))
  }

  claim every a: Text, b: Text {
    not @grouping.are_grouped(a, b) or (old @grouping).are_grouped(a, b)
  }

  @grouping.separate([made])
}

// Every mark and known form stays where it is, and so counts for the whole of the joined word.
pub fn Words.join(edit self, wanted: Join) {
  claim identical(self, Words { ..old self, grouping: @grouping })
  claim identical(@grouping.separations, old @grouping.separations)
  claim (old @grouping).would_regroup(wanted) or @grouping.is_join_of(old @grouping, wanted)

  @grouping.join(wanted)
}

pub fn Words.join_all(edit self, joins: [Join]) {
  claim @has_joined(old self, joins)
  claim every form: Text {
    (old self).standing(form) != :marked or @standing(form) == :marked
  }

  claim every form in @known { @standing(form) != :new }

  @grouping.join_all(joins)
}

// Each join that no separation forbids has been made. No word was divided, and no fact has moved.
pub spec fn Words.has_joined(self, before: Words, joins: [Join]) -> Bool {
  identical(self, Words { ..before, grouping: @grouping })
    and identical(@grouping.separations, before.grouping.separations)
    and (not joins.is_empty() or identical(self, before))
    and (every a: Text, b: Text {
      @grouping.are_grouped(a, b) or not before.grouping.are_grouped(a, b)
    })
    and every wanted in joins {
      @grouping.are_grouped(wanted.form, wanted.other) or @grouping.would_regroup(wanted)
    }
}

pub spec fn Words.joint_standing(self, wanted: Join) -> Standing {
  (one, other) = (@standing(wanted.form), @standing(wanted.other))
  if one == :marked or other == :marked { return :marked }
  if one == :known or other == :known { :known } else { :new }
}

pub proof fn joined_standings(after: Words, before: Words, wanted: Join) {
  require identical(after.marked, before.marked) and identical(after.known, before.known)
  require after.grouping.is_join_of(before.grouping, wanted)
  claim every form: Text {
    after.standing(form)
      == if before.grouping.is_in(wanted, form) {
        before.joint_standing(wanted)
      } else {
        before.standing(form)
      }
  }
}

// Adds what a backup has and this lacks, which includes every separation. Its joins are left for
// `Notebook.open_copy` to make, once the meanings and the phrases have been merged too.
pub fn Words.merge_all_but_joins(edit self, other: Words) {
  claim every a: Text, b: Text {
    @grouping.are_separated(a, b)
      == ((old @grouping).are_separated(a, b) or other.grouping.are_separated(a, b))
  }

  claim every form: Text {
    @known.has(form) == ((old @known).has(form) or other.known.has(form))
  }

  claim every form: Text {
    @marked.has(form)
      == ((old @marked).has(form)
        or (other.marked.has(form) and not (old @known).any(it => @grouping.are_grouped(it, form))))
  }

  claim @marked.has_all(old @marked)
  claim every form: Text {
    here = (old self).standing_under(@grouping, form)
    @standing(form) == if here == :new { other.standing_under(@grouping, form) } else { here }
  }

  claim every form in old @known {
    (old self).standing(form) == :marked or @standing(form) == :known
  }

  spec before = self
  @grouping.separate(other.grouping.separations.all)
  known_words = Set.of(@known.map(form => @grouping.word(form)))
  prove every form: Text {
    known_words.has(@grouping.word(form)) == @known.any(it => @grouping.are_grouped(it, form))
  }

  // An old copy's mark doesn't take away a word that she has learned since.
  marks = other.marked.filter(form => not known_words.has(@grouping.word(form)))
  prove every form: Text {
    marks.has(form) == (other.marked.has(form) and not known_words.has(@grouping.word(form)))
  }

  @marked.add_all(marks)

  @known.add_all(other.known)
  proof merged_standings(self, before, other)
  proof dividing_keeps_known(before, @grouping)
}

proof fn merged_standings(merged: Words, here: Words, backup: Words) {
  require every form: Text {
    merged.known.has(form) == (here.known.has(form) or backup.known.has(form))
  }

  require every form: Text {
    merged.marked.has(form)
      == (here.marked.has(form)
        or (backup.marked.has(form)
          and not here.known.any(it => merged.grouping.are_grouped(it, form))))
  }

  claim every form: Text {
    own = here.standing_under(merged.grouping, form)
    merged.standing(form)
      == if own == :new { backup.standing_under(merged.grouping, form) } else { own }
  }
}

// More separations can't bring a mark to a form that she has learned.
proof fn dividing_keeps_known(words: Words, finer: Grouping) {
  require every a: Text, b: Text {
    if finer.are_grouped(a, b) { words.grouping.are_grouped(a, b) }
  }

  claim every form in words.known {
    words.standing(form) == :marked or words.standing_under(finer, form) == :known
  }
}
