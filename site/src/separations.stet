// The forms that the reader has said are different words.
import json { Json }
import ./stems

// The two lists of forms that she was asked about.
pub data Sides { ticked: List<Text>, others: List<Text> }
pub Sides is Json

// `split` has the forms that leave the rest of their stem. Earlier releases saved no sides, so one
// of theirs stands between those forms and every other form of that stem.
pub data Separation { split: List<Text>, sides: Sides? = none }
pub Separation is Json

// The forms that are one word by their spelling: they have one stem, and no split divides them.
pub data Family { stem: Text, split_by: List<Separation> }

// Nothing here removes a separation.
pub type Separations { pub readonly all: List<Separation> = [] }

pub fn Separation.new(split: List<Text>) -> Separation { Separation { split } }

pub fn Separation.divides(self, a: Text, b: Text) -> Bool {
  is_split = @split.has(a) != @split.has(b)
  sides = @sides else return is_split and stems.stem(a) == stems.stem(b)

  sides.are_opposite(a, b) and (is_split or stems.stem(a) != stems.stem(b))
}

fn Sides.are_opposite(self, a: Text, b: Text) -> Bool {
  (@ticked.has(a) and @others.has(b)) or (@ticked.has(b) and @others.has(a))
}

pub fn Separations.new() -> Separations { Separations {} }

pub fn Separations.family(self, form: Text) -> Family {
  Family { stem: stems.stem(form), split_by: @all.filter(made => made.split.has(form)) }
}

pub fn Separations.divide(self, a: Text, b: Text) -> Bool { @all.any(made => made.divides(a, b)) }

pub fn Separations.add(edit self, more: [Separation]) {
  claim every a: Text, b: Text {
    @divide(a, b) == ((old self).divide(a, b) or more.any(made => made.divides(a, b)))
  }

  @all.append(more.filter(made => not @all.has(made)))
}
