// Decides which forms are the same word: those with one stem, unless the reader has separated them.
import json { Json }
import ./stems

// Two forms are grouped exactly when they have equal Words. A Word is never saved.
pub data Word { stem: Text, splits: List<List<Text>> }

// Each split is some forms that she took out of a group. They stay together, and apart from every
// other form. Nothing here removes a split, and another can only divide a group further.
pub type Grouping { pub readonly splits: List<List<Text>> = [] }
pub Grouping is Json

pub fn Grouping.new() -> Grouping { Grouping {} }

pub fn Grouping.word(self, form: Text) -> Word {
  Word { stem: stems.stem(form), splits: @splits.filter(split => split.has(form)) }
}

pub fn Grouping.are_grouped(self, a: Text, b: Text) -> Bool { @word(a) == @word(b) }

pub spec fn Grouping.are_separated(self, a: Text, b: Text) -> Bool {
  @splits.any(split => split.has(a) != split.has(b))
}

pub fn Grouping.separate(edit self, forms: List<Text>) {
  claim every a: Text, b: Text {
    @are_separated(a, b) == ((old self).are_separated(a, b) or forms.has(a) != forms.has(b))
  }

  if not @splits.has(forms) { @splits.push(forms) }
}

pub fn Grouping.merge(edit self, other: Grouping) {
  claim every a: Text, b: Text {
    @are_separated(a, b) == ((old self).are_separated(a, b) or other.are_separated(a, b))
  }

  @splits.append(other.splits.filter(split => not @splits.has(split)))
}

// Forms are grouped if they have one stem and she hasn't separated them, and only then.
pub proof fn grouped_unless_separated(grouping: Grouping, a: Text, b: Text) {
  claim grouping.are_grouped(a, b)
    == (stems.stem(a) == stems.stem(b) and not grouping.are_separated(a, b))

  if not grouping.are_separated(a, b) {
    proof filter_same(grouping.splits, split => split.has(a), split => split.has(b))
  }
}

// Making more separations never brings two forms together.
pub proof fn separating_only_divides(before: Grouping, after: Grouping) {
  require every a: Text, b: Text { not before.are_separated(a, b) or after.are_separated(a, b) }
  claim every a: Text, b: Text { not after.are_grouped(a, b) or before.are_grouped(a, b) }

  prove every a: Text, b: Text { not after.are_grouped(a, b) or before.are_grouped(a, b) } by {
    // Forms that are grouped after have one stem, and weren't separated then or before.
    grouped_unless_separated(after, a, b)
    grouped_unless_separated(before, a, b)
  }
}
