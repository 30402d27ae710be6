// Decides which forms are the same word: those with one stem, unless the reader has separated them.
import json { Json }
import ./separations { Family, Separation, Separations }

// Two forms are grouped exactly when they have equal Words. A Word is never saved.
pub type Word = Family

pub type Grouping { pub readonly separations: Separations = Separations() }

// `splits` is all that earlier releases read or write.
pub data SavedGrouping { splits: List<List<Text>> = [], separations: List<Separation> = [] }
pub SavedGrouping is Json

pub Grouping is StandIn {
  fn stand_in(self) -> SavedGrouping {
    SavedGrouping {
      splits: @separations.all.map(made => made.split),
      separations: @separations.all,
    }
  }

  fn from_stand_in(take saved: SavedGrouping) -> Grouping? {
    older = saved.splits.filter(split => not saved.separations.any(made => made.split == split))
    var grouping = Grouping()
    grouping.separate(saved.separations + older.map(split => Separation(split)))
    grouping
  }
}

pub fn Grouping.new() -> Grouping { Grouping {} }

pub fn Grouping.word(self, form: Text) -> Word { @separations.family(form) }

pub fn Grouping.are_grouped(self, a: Text, b: Text) -> Bool { @word(a) == @word(b) }

pub spec fn Grouping.are_separated(self, a: Text, b: Text) -> Bool { @separations.divide(a, b) }

pub fn Grouping.separate(edit self, more: [Separation]) {
  claim every a: Text, b: Text {
    @are_separated(a, b) == ((old self).are_separated(a, b) or more.any(made => made.divides(a, b)))
  }

  // It never brings two forms together.
  claim every a: Text, b: Text { not @are_grouped(a, b) or (old self).are_grouped(a, b) }

  @separations.add(more)
}
