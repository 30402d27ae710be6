// Her progress with each word and phrase that she has practiced.
import json { Json }
import ./grouping { Grouping }
import ./phrases { Phrases, Pieces }
import ./progress { Progress }
import ./tally { Item }
import ./words { Words }

// An item as it's saved. A word goes by any one of its forms, since a Word is never saved.
pub type Subject = word(Text) | phrase(Pieces)
pub Subject is Json

pub type Schedule { pub readonly all: Map<Subject, Progress> = Map() }
pub Schedule is Json

pub fn Subject.item(self, grouping: Grouping) -> Item {
  match self {
    :word(form) => :word(grouping.word(form))
    :phrase(pieces) => :phrase(pieces)
  }
}

pub spec fn Subject.is_marked(self, words: Words, phrases: Phrases) -> Bool {
  match self {
    :word(form) => words.standing(form) == :marked
    :phrase(pieces) => phrases.all.has(pieces) and not phrases.is_known(pieces)
  }
}

pub fn Schedule.new() -> Schedule { Schedule {} }

pub spec fn Schedule.has(self, item: Item, grouping: Grouping) -> Bool {
  any subject, _ in @all { subject.item(grouping) == item }
}

pub spec fn Schedule.gives(self, item: Item, made: Progress, grouping: Grouping) -> Bool {
  any subject, saved in @all { subject.item(grouping) == item and saved == made }
}

// A word is here twice only if a later version of the page groups forms that were apart.
pub fn Schedule.by_item(self, grouping: Grouping) -> Map<Item, Progress> {
  claim every item: Item { result.has(item) == @has(item, grouping) }
  claim every item, made in result { @gives(item, made, grouping) }

  var found = Map<Item, Progress>()
  for subject, made in @all { found[subject.item(grouping)] = made }
  found
}

pub fn Schedule.set(edit self, subject: Subject, made: Progress, grouping: Grouping) {
  claim every other: Subject {
    @all.get(other)
      == if other == subject {
        some(made)
      } else if other.item(grouping) == subject.item(grouping) {
        none
      } else {
        (old @all).get(other)
      }
  }

  item = subject.item(grouping)
  @all.retain((other, _) => other.item(grouping) != item)
  @all[subject] = made
}

// Takes out the progress of whatever isn't marked, and returns it for an Undo.
pub fn Schedule.drop_unmarked(edit self, words: Words, phrases: Phrases) -> ignorable Schedule {
  claim every subject: Subject {
    had = (old @all).get(subject)
    if subject.is_marked(words, phrases) {
      @all.get(subject) == had and not result.all.has(subject)
    } else {
      result.all.get(subject) == had and not @all.has(subject)
    }
  }

  marked = Set.of(words.marked.map(form => words.grouping.word(form)))
  dropped = @all.filter((subject, _) => match subject {
    :word(form) => not marked.has(words.grouping.word(form))
    :phrase(pieces) => not phrases.all.has(pieces) or phrases.is_known(pieces)
  })

  @all.retain((subject, _) => not dropped.has(subject))
  Schedule { all: dropped }
}

// Adds the other's progress for the items that have none here.
pub fn Schedule.add_missing(edit self, other: Schedule, grouping: Grouping) {
  claim every subject: Subject {
    @all.get(subject)
      == if (old self).has(subject.item(grouping), grouping) {
        (old @all).get(subject)
      } else {
        other.all.get(subject)
      }
  }

  here = @by_item(grouping)
  for subject, made in other.all {
    if not here.has(subject.item(grouping)) { @all[subject] = made }
  }
}
