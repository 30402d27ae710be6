// Decides which forms are the same word: those with one stem, unless the reader has separated them,
// and those that she has joined.
import json { Json }
import ./separations { Family, Separation, Separations }
import ./stems

// Two forms are grouped exactly when they have equal Words. A Word is never saved. One that she has
// joined holds a form from each of its families.
pub type Word = regular(Family) | joined(List<Text>)

pub data Join { form: Text, other: Text }
pub Join is Json

// `separated` has a form of each word.
pub type Obstacle = same_word | separated(Text, Text)

pub type Grouping {
  pub readonly separations: Separations = Separations(),
  pub readonly joins: List<Join> = [],
  // This is an index of the joins, and isn't saved.
  joined: Map<Family, List<Text>> = Map(),
}
  // Forms that she has separated are never grouped, whatever she has joined.
  claim every a: Text, b: Text { not (@are_separated(a, b) and @are_grouped(a, b)) }

// `splits` is all that earlier releases read or write.
pub data SavedGrouping {
  splits: List<List<Text>> = [],
  separations: List<Separation> = [],
  joins: List<Join> = [],
}

pub SavedGrouping is Json

pub Grouping is StandIn {
  fn stand_in(self) -> SavedGrouping {
    all = @separations.all
    SavedGrouping { splits: all.map(made => made.split), separations: all, joins: @joins }
  }

  fn from_stand_in(take saved: SavedGrouping) -> Grouping? {
    older = saved.splits.filter(split => not saved.separations.any(made => made.split == split))
    Grouping(Separations(saved.separations + older.map(split => Separation(split))), saved.joins)
  }
}

pub fn Word.stems(self) -> List<Text> {
  match self {
    :regular(family) => [family.stem]
    :joined(forms) => Set.of(forms.map(form => stems.stem(form))).keys()
  }
}

// Makes the joins in order, leaving out any that has an obstacle.
pub fn Grouping.new(made: Separations = Separations(), joins: [Join] = []) -> Grouping {
  var grouping = Grouping { separations: made }
  for wanted in joins { grouping.join(wanted) }
  grouping
}

pub fn Grouping.word(self, form: Text) -> Word {
  family = @separations.family(form)
  if @joined.get(family) is some(forms) { :joined(forms) } else { :regular(family) }
}

pub fn Grouping.are_grouped(self, a: Text, b: Text) -> Bool { @word(a) == @word(b) }

pub spec fn Grouping.are_separated(self, a: Text, b: Text) -> Bool { @separations.divide(a, b) }

// A form from each of this word's families.
fn Grouping.members(self, form: Text) -> List<Text> {
  @joined.get(@separations.family(form)) else [form]
}

// Those, and the word's forms that are on a side of some separation.
fn Grouping.named(self, form: Text) -> List<Text> {
  members = @members(form)
  families = members.map(member => @separations.family(member))
  members + @separations.on_sides.filter(it => families.has(it.1)).map(it => it.0)
}

pub fn Grouping.obstacle(self, wanted: Join) -> Obstacle? {
  if @are_grouped(wanted.form, wanted.other) { return :same_word }

  others = @named(wanted.other)
  for a in @named(wanted.form) {
    if others.first_where(b => @separations.divide(a, b)) is some(b) { return :separated(a, b) }
  }

  none
}

// Does nothing if there's an obstacle.
pub fn Grouping.join(edit self, wanted: Join) {
  if @obstacle(wanted) is not none { return }

  forms = @members(wanted.form) + @members(wanted.other)
  for form in forms { @joined[@separations.family(form)] = forms }
  @joins.push(wanted)
}

pub fn Grouping.separate(edit self, more: [Separation]) {
  claim every a: Text, b: Text {
    @are_separated(a, b) == ((old self).are_separated(a, b) or more.any(made => made.divides(a, b)))
  }

  // It never brings two forms together.
  claim every a: Text, b: Text { not @are_grouped(a, b) or (old self).are_grouped(a, b) }

  // Each side stays one word, even if it was joined through a form on the other.
  ties = more.flat_map(made => ties_within(made)).filter(tie => @are_grouped(tie.form, tie.other))
  self = Grouping(@separations.plus(more), @joins + ties)
}

fn ties_within(made: Separation) -> List<Join> {
  sides = made.sides else return []
  [sides.ticked, sides.others].flat_map(side => side.map(other => Join { form: side[0], other }))
}
