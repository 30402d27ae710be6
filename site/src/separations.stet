// The forms that the reader has said are different words.
import json { Json }
import ./stems

// The two lists of forms that she was asked about.
pub data Sides { ticked: List<Text>, others: List<Text> }
pub Sides is Json

// `split` has the forms that leave the rest of their stem. Earlier releases saved no sides, so one
// of theirs stands between those forms and every other form of that stem.
pub data Separation { split: List<Text>, sides: Sides? = none }
pub Separation is Json

// The forms that are one word by their spelling: they have one stem, and no split divides them.
pub data Family { stem: Text, split_by: List<Separation> }

pub type Separations {
  pub readonly all: List<Separation>,
  // Each form that's on a side, with its family, which is slow to work out for every join.
  pub readonly on_sides: List<(Text, Family)>,
}
  claim every made in @all {
    every form in made.forms() { @on_sides.has((form, family_under(@all, form))) }
  }
  claim every named in @on_sides { named.1 == family_under(@all, named.0) }

pub fn Separation.new(split: List<Text>) -> Separation { Separation { split } }

pub fn Separation.divides(self, a: Text, b: Text) -> Bool {
  is_split = @split.has(a) != @split.has(b)
  sides = @sides else return is_split and stems.stem(a) == stems.stem(b)

  sides.are_opposite(a, b) and (is_split or stems.stem(a) != stems.stem(b))
}

fn Sides.are_opposite(self, a: Text, b: Text) -> Bool {
  (@ticked.has(a) and @others.has(b)) or (@ticked.has(b) and @others.has(a))
}

fn Separation.forms(self) -> List<Text> {
  sides = @sides else return []
  sides.ticked + sides.others
}

pub fn Separations.new(all: List<Separation> = []) -> Separations {
  named = all.flat_map(made => made.forms())
  Separations { all, on_sides: named.map(form => (form, family_under(all, form))) }
}

pub fn Separations.family(self, form: Text) -> Family { family_under(@all, form) }

fn family_under(all: [Separation], form: Text) -> Family {
  Family { stem: stems.stem(form), split_by: all.filter(made => made.split.has(form)) }
}

pub fn Separations.divide(self, a: Text, b: Text) -> Bool { @all.any(made => made.divides(a, b)) }

pub fn Separations.plus(self, more: [Separation]) -> Separations {
  claim every a: Text, b: Text {
    result.divide(a, b) == (@divide(a, b) or more.any(made => made.divides(a, b)))
  }

  Separations(@all + more.filter(made => not @all.has(made)))
}
