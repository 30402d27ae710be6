// Decides which forms are the same word: those with one stem, unless the reader has separated them,
// and those that she has joined.
import json { Json }
import ./separations { Family, Separation, Separations }
import ./stems

// Two forms are grouped exactly when they have equal Words. A Word is never saved. One that she has
// joined holds a form from each of its families.
pub type Word = regular(Family) | joined(List<Text>)

pub data Join { form: Text, other: Text }
pub Join is Json

// `separated` has a form of each word.
pub type Obstacle = same_word | separated(Text, Text)

pub type Grouping {
  pub readonly separations: Separations = Separations(),
  pub readonly joins: List<Join> = [],
  // This is an index of the joins, and isn't saved.
  joined: Map<Family, List<Text>> = Map(),
}
  // Forms that she has separated are never grouped, whatever she has joined.
  claim every a: Text, b: Text {
    not @separations.are_separated(a, b)
      or word_in(@joined, @separations, a) != word_in(@joined, @separations, b)
  }
  claim every made in @joins {
    word_in(@joined, @separations, made.form) == word_in(@joined, @separations, made.other)
  }
  claim @joined.is_empty() or not @joins.is_empty()
  // A joined word is listed under the families of its forms, and under no others.
  claim every family, forms in @joined {
    any form in forms { @separations.family(form) == family }
  }
  claim every _, forms in @joined {
    every form in forms { @joined.get(@separations.family(form)) == forms }
  }

// The releases before joins had neither `joins` nor `separations`, and read and write only
// `splits`.
pub data SavedGrouping {
  splits: List<List<Text>> = [],
  separations: List<Separation> = [],
  joins: List<Join> = [],
}

pub SavedGrouping is Json

pub Grouping is StandIn {
  fn stand_in(self) -> SavedGrouping {
    all = @separations.all
    SavedGrouping { splits: all.map(made => made.split), separations: all, joins: @joins }
  }

  fn from_stand_in(take saved: SavedGrouping) -> Grouping? {
    older = saved.splits.filter(split => not saved.separations.any(made => made.split == split))
    Grouping(Separations(saved.separations + older.map(split => Separation(split))), saved.joins)
  }
}

pub fn Word.stems(self) -> List<Text> {
  match self {
    :regular(family) => [family.stem]
    :joined(forms) => Set.of(forms.map(form => stems.stem(form))).keys()
  }
}

// Makes the joins in order, leaving out any that has an obstacle.
pub fn Grouping.new(made: Separations = Separations(), joins: [Join] = []) -> Grouping {
  claim identical(result.separations, made)
  claim result.joins.size <= joins.size

  prove every a: Text, b: Text {
    made.family(a) != made.family(b) or not made.are_separated(a, b)
  }

  var grouping = Grouping { separations: made }
  grouping.join_all(joins)
  grouping
}

pub fn Grouping.word(self, form: Text) -> Word {
  claim result == word_in(@joined, @separations, form)

  family = @separations.family(form)
  if @joined.get(family) is some(forms) { :joined(forms) } else { :regular(family) }
}

// Grouping's own claims can't call its methods.
spec fn word_in(joined: Map<Family, List<Text>>, made: Separations, form: Text) -> Word {
  opaque

  if joined.get(made.family(form)) is some(forms) {
    :joined(forms)
  } else {
    :regular(made.family(form))
  }
}

pub fn Grouping.are_grouped(self, a: Text, b: Text) -> Bool { @word(a) == @word(b) }

pub spec fn Grouping.are_separated(self, a: Text, b: Text) -> Bool {
  @separations.are_separated(a, b)
}

// Whether this is a form of either word.
pub spec fn Grouping.is_in(self, wanted: Join, form: Text) -> Bool {
  @are_grouped(form, wanted.form) or @are_grouped(form, wanted.other)
}

// Whether she has separated any form of one word from any form of the other.
pub spec fn Grouping.would_regroup(self, wanted: Join) -> Bool {
  any a: Text, b: Text {
    @are_grouped(a, wanted.form) and @are_grouped(b, wanted.other) and @are_separated(a, b)
  }
}

// The two words have become one, and every other has the forms that it had.
pub spec fn Grouping.is_join_of(self, before: Grouping, wanted: Join) -> Bool {
  every a: Text, b: Text {
    @are_grouped(a, b)
      == (before.are_grouped(a, b) or (before.is_in(wanted, a) and before.is_in(wanted, b)))
  }
}

// A form from each of this word's families.
fn Grouping.members(self, form: Text) -> List<Text> {
  claim every other: Text {
    @are_grouped(other, form)
      == any member in result { @separations.family(member) == @separations.family(other) }
  }

  @joined.get(@separations.family(form)) else [form]
}

// Those, and the word's forms that are on a side of some separation.
fn Grouping.named(self, form: Text) -> List<Text> {
  claim every other in result { @are_grouped(other, form) }
  claim every member in @members(form) { result.has(member) }
  claim every it in @separations.on_sides { result.has(it.0) or not @are_grouped(it.0, form) }

  members = @members(form)
  families = members.map(member => @separations.family(member))
  members + @separations.on_sides.filter(it => families.has(it.1)).map(it => it.0)
}

pub fn Grouping.obstacle(self, wanted: Join) -> Obstacle? {
  claim (result == :same_word) == @are_grouped(wanted.form, wanted.other)
  claim (result is none) == not (@are_grouped(wanted.form, wanted.other) or @would_regroup(wanted))
  claim if result is some(:separated(a, b)) {
    @are_grouped(a, wanted.form) and @are_grouped(b, wanted.other) and @are_separated(a, b)
  }

  if @are_grouped(wanted.form, wanted.other) { return :same_word }

  (own, others) = (@named(wanted.form), @named(wanted.other))
  for a in own {
    if others.first_where(b => @separations.are_separated(a, b)) is some(b) {
      return :separated(a, b)
    }
  }

  prove every a in own {
    every b in others { not @are_separated(a, b) }
  }

  prove every a: Text, b: Text {
    if @are_grouped(a, wanted.form) and @are_grouped(b, wanted.other) { not @are_separated(a, b) }
  } by {
    if @are_separated(a, b)
        and own.first_where(it => @separations.family(it) == @separations.family(a)) is some(like_a)
        and others.first_where(it => @separations.family(it) == @separations.family(b))
          is some(like_b) {
      separations.named_or_whole(@separations, a, b, like_a, like_b)
    }
  }

  none
}

// Does nothing if there's an obstacle.
pub fn Grouping.join(edit self, wanted: Join) {
  spec before = old self
  claim identical(@separations, before.separations) and @joins.size <= before.joins.size + 1
  claim if before.would_regroup(wanted) {
    identical(self, before)
  } else {
    @is_join_of(before, wanted)
  }

  if @obstacle(wanted) is not none { return }

  forms = @members(wanted.form) + @members(wanted.other)
  families = forms.map(form => @separations.family(form))
  prove every form: Text {
    families.has(@separations.family(form)) == before.is_in(wanted, form)
  }

  for at, family in families {
    invariant every it: Family {
      @joined.get(it) == if families[..at].has(it) { some(forms) } else { before.joined.get(it) }
    }

    @joined[family] = forms
  }

  prove every form: Text {
    before.is_in(wanted, form) or before.word(form) != :joined(forms)
  }

  prove every form in forms { @joined.get(@separations.family(form)) == forms }
  prove every family, others in before.joined {
    families.has(family) or every form in others { not before.is_in(wanted, form) }
  }

  prove every family, others in before.joined {
    families.has(family)
      or every form in others { @joined.get(@separations.family(form)) == others }
  }

  prove every family, others in @joined {
    if families.has(family) {
      identical(others, forms)
    } else {
      before.joined.get(family) == others
    }
  }

  prove every form: Text {
    word_in(@joined, @separations, form)
      == if before.is_in(wanted, form) { Word.joined(forms) } else { before.word(form) }
  }

  @joins.push(wanted)
}

pub fn Grouping.join_all(edit self, joins: [Join]) {
  claim identical(@separations, old @separations) and @joins.size <= old @joins.size + joins.size
  claim every a: Text, b: Text { @are_grouped(a, b) or not (old self).are_grouped(a, b) }
  claim every wanted in joins {
    @are_grouped(wanted.form, wanted.other) or @would_regroup(wanted)
  }

  claim not joins.is_empty() or identical(self, old self)

  for at, wanted in joins {
    invariant identical(@separations, old @separations) and @joins.size <= old @joins.size + at
    invariant every done in joins[..at] {
      @are_grouped(done.form, done.other) or @would_regroup(done)
    }

    @join(wanted)
  }
}

pub fn Grouping.separate(edit self, more: [Separation]) {
  claim every a: Text, b: Text {
    @are_separated(a, b) == ((old self).are_separated(a, b) or more.any(it => it.keeps_apart(a, b)))
  }

  // It never brings two forms together.
  claim every a: Text, b: Text { not @are_grouped(a, b) or (old self).are_grouped(a, b) }

  // Each side stays one word, even if it was joined through a form on the other.
  ties = more.flat_map(ties_within).filter(tie => @are_grouped(tie.form, tie.other))
  joins = @joins + ties
  prove every wanted in joins { @are_grouped(wanted.form, wanted.other) }
  var made = copy @separations
  made.add(more)
  self = Grouping(made)
  for wanted in joins {
    invariant every a: Text, b: Text { not @are_grouped(a, b) or (old self).are_grouped(a, b) }

    prove (old self).are_grouped(wanted.form, wanted.other)
    @join(wanted)
  }
}

fn ties_within(made: Separation) -> List<Join> {
  sides = made.sides else return []
  [sides.ticked, sides.others].flat_map(side => side.map(other => Join { form: side[0], other }))
}

// Forms are grouped if they have one stem and neither has been moved away from the other. Until she
// joins any, that's the only way.
pub proof fn grouped_unless_separated(grouping: Grouping, a: Text, b: Text) {
  spec is_regular =
    stems.stem(a) == stems.stem(b) and not grouping.separations.has_moved_one_away(a, b)
  claim if is_regular or grouping.joins.is_empty() { grouping.are_grouped(a, b) == is_regular }

  separations.one_family_unless_moved(grouping.separations, a, b)
}
