// The forms that the reader has said are different words.
import json { Json }
import ./stems

// The two lists of forms that she was asked about.
pub data Sides { ticked: List<Text>, others: List<Text> }
pub Sides is Json

// `split` has the forms that move away from the rest of their stem. The releases before joins saved
// no `sides`, so one of theirs keeps those forms apart from every other form of that stem.
pub data Separation { split: List<Text>, sides: Sides? = none }
pub Separation is Json

// The forms that are one word by their spelling: they have one stem, and are in the same splits.
pub data Family { stem: Text, split_by: List<Separation> }

pub type Separations {
  pub readonly all: List<Separation>,
  // Each form that's on a side, with its family, which is slow to work out for every join.
  pub readonly on_sides: List<(Text, Family)>,
}
  claim every made in @all {
    every form: Text {
      not made.names(form) or @on_sides.has((form, family_under(@all, form)))
    }
  }
  claim every named in @on_sides { named.1 == family_under(@all, named.0) }

pub fn Separation.new(split: List<Text>) -> Separation { Separation { split } }

pub fn Separation.keeps_apart(self, a: Text, b: Text) -> Bool {
  is_split = @split.has(a) != @split.has(b)
  sides = @sides else return is_split and stems.stem(a) == stems.stem(b)

  sides.are_opposite(a, b) and (is_split or stems.stem(a) != stems.stem(b))
}

fn Sides.are_opposite(self, a: Text, b: Text) -> Bool {
  (@ticked.has(a) and @others.has(b)) or (@ticked.has(b) and @others.has(a))
}

spec fn Separation.names(self, form: Text) -> Bool {
  @sides is some(sides) and (sides.ticked.has(form) or sides.others.has(form))
}

fn Separation.forms(self) -> List<Text> {
  claim every form: Text { result.has(form) == @names(form) }

  sides = @sides else return []
  sides.ticked + sides.others
}

pub fn Separations.new(all: List<Separation> = []) -> Separations {
  named = all.flat_map(made => made.forms())
  Separations { all, on_sides: named.map(form => (form, family_under(all, form))) }
}

pub fn Separations.family(self, form: Text) -> Family { family_under(@all, form) }

fn family_under(all: [Separation], form: Text) -> Family {
  Family { stem: stems.stem(form), split_by: all.filter(made => made.split.has(form)) }
}

// Whether she has said that these are different words, so that they can never be joined.
pub fn Separations.are_separated(self, a: Text, b: Text) -> Bool {
  @all.any(made => made.keeps_apart(a, b))
}

pub fn Separations.add(edit self, more: [Separation]) {
  claim every a: Text, b: Text {
    @are_separated(a, b)
      == ((old self).are_separated(a, b) or more.any(made => made.keeps_apart(a, b)))
  }

  claim every a: Text, b: Text {
    @family(a) != @family(b) or (old self).family(a) == (old self).family(b)
  }

  spec before = self
  self = Separations(@all + more.filter(made => not @all.has(made)))
  prove every a: Text, b: Text {
    @family(a) != @family(b) or before.family(a) == before.family(b)
  } by {
    one_family_unless_moved(self, a, b)
    one_family_unless_moved(before, a, b)
  }
}

// Whether some split has one form and not the other. That puts them in different families, but she
// may still join them if she was never asked about both.
pub spec fn Separations.has_moved_one_away(self, a: Text, b: Text) -> Bool {
  @all.any(made => made.split.has(a) != made.split.has(b))
}

pub proof fn one_family_unless_moved(made: Separations, a: Text, b: Text) {
  claim (made.family(a) == made.family(b))
    == (stems.stem(a) == stems.stem(b) and not made.has_moved_one_away(a, b))
  claim made.family(a) != made.family(b) or not made.are_separated(a, b)

  if not made.has_moved_one_away(a, b) {
    proof filter_same(made.all, it => it.split.has(a), it => it.split.has(b))
  }
}

// A separation with sides names both forms. One with none keeps their whole families apart.
pub proof fn named_or_whole(made: Separations, a: Text, b: Text, like_a: Text, like_b: Text) {
  require made.are_separated(a, b)
  require made.family(a) == made.family(like_a) and made.family(b) == made.family(like_b)
  claim made.are_separated(like_a, like_b)
    or (made.on_sides.has((a, made.family(a))) and made.on_sides.has((b, made.family(b))))

  one_family_unless_moved(made, a, like_a)
  one_family_unless_moved(made, b, like_b)
  if made.all.first_where(it => it.keeps_apart(a, b)) is some(cause) {
    prove if cause.sides is none {
      cause.keeps_apart(like_a, like_b)
    } else {
      cause.names(a) and cause.names(b)
    }
  }
}
