// Her progress with each word and phrase that she has practiced.
import json { Json }
import time { DayNumber }
import ./grouping { Grouping }
import ./items { Item, Subject }
import ./meanings { Meanings }
import ./phrases { Phrases, Pieces }
import ./progress { Progress }
import ./words { Words }

pub type Schedule { pub readonly all: Map<Subject, Progress> = Map() }
pub Schedule is Json

pub fn Schedule.new() -> Schedule { Schedule {} }

pub spec fn Schedule.has(self, item: Item, grouping: Grouping) -> Bool {
  any subject, _ in @all { subject.item(grouping) == item }
}

pub spec fn Schedule.gives(self, item: Item, made: Progress, grouping: Grouping) -> Bool {
  any subject, saved in @all { subject.item(grouping) == item and saved == made }
}

// The same items have progress in both, and each has here what the other gives it.
pub spec fn Schedule.is_same_as(self, other: Schedule, grouping: Grouping) -> Bool {
  (every subject, _ in other.all { @has(subject.item(grouping), grouping) })
    and every subject, made in @all { other.gives(subject.item(grouping), made, grouping) }
}

// A word is here twice only if a later version of the page groups forms that were apart.
pub fn Schedule.by_item(self, grouping: Grouping) -> Map<Item, Progress> {
  claim every item: Item { result.has(item) == @has(item, grouping) }
  claim every item, made in result { @gives(item, made, grouping) }

  var found = Map<Item, Progress>()
  for subject, made in @all { found[subject.item(grouping)] = made }
  found
}

pub fn Schedule.set(edit self, subject: Subject, made: Progress, grouping: Grouping) {
  claim every other: Subject {
    @all.get(other)
      == if other == subject {
        some(made)
      } else if other.item(grouping) == subject.item(grouping) {
        none
      } else {
        (old @all).get(other)
      }
  }

  item = subject.item(grouping)
  @all.retain((other, _) => other.item(grouping) != item)
  @all[subject] = made
}

// Takes out the progress of whatever isn't marked, and returns it for an Undo.
pub fn Schedule.drop_unmarked(edit self, words: Words, linked: Phrases) -> ignorable Schedule {
  claim every subject: Subject {
    had = (old @all).get(subject)
    if subject.is_marked(words, linked) {
      @all.get(subject) == had and not result.all.has(subject)
    } else {
      result.all.get(subject) == had and not @all.has(subject)
    }
  }

  marked = Set.of(words.marked.map(form => words.grouping.word(form)))
  prove every form: Text {
    marked.has(words.grouping.word(form)) == (words.standing(form) == :marked)
  }

  dropped = @all.filter((subject, _) => match subject {
    :word(form) => not marked.has(words.grouping.word(form))
    :phrase(pieces) => not linked.all.has(pieces) or linked.is_known(pieces)
  })

  prove every subject: Subject {
    dropped.get(subject) == if subject.is_marked(words, linked) { none } else { @all.get(subject) }
  }

  @all.retain((subject, _) => not dropped.has(subject))
  Schedule { all: dropped }
}

// Each item that had any progress in `all` has one of those, and none of the others is before it.
pub spec fn Schedule.is_soonest_of(
  self,
  all: Schedule,
  grouping: Grouping,
  today: DayNumber,
) -> Bool {
  @is_same_as(all, grouping) and every subject, kept in @all {
    every other, made in all.all {
      other.item(grouping) != subject.item(grouping) or not made.is_before(kept, today)
    }
  }
}

// Where words have been joined, keeps just the progress that's due first.
pub fn Schedule.keep_soonest(edit self, grouping: Grouping, today: DayNumber) {
  claim every subject, made in @all { (old @all).get(subject) == made }
  claim @is_soonest_of(old self, grouping, today)

  var soonest = Map<Item, Subject>()
  for subject, made in @all {
    invariant every it, best in soonest { @all.has(best) and best.item(grouping) == it }
    invariant every other, earlier in @all {
      _rest.has(other)
        or (soonest.get(other.item(grouping)) is some(best)
          and not earlier.is_before(@all[best], today))
    }

    item = subject.item(grouping)
    if soonest.get(item) is some(rival) and not made.is_before(@all[rival], today) { continue }
    soonest[item] = subject
  }

  @all.retain((subject, _) => soonest.get(subject.item(grouping)) == subject)
}

// Adds the other's progress for the items that have none here.
pub fn Schedule.add_missing(edit self, other: Schedule, grouping: Grouping) {
  claim every subject: Subject {
    @all.get(subject)
      == if (old self).has(subject.item(grouping), grouping) {
        (old @all).get(subject)
      } else {
        other.all.get(subject)
      }
  }

  here = @by_item(grouping)
  for subject, made in other.all {
    if not here.has(subject.item(grouping)) { @all[subject] = made }
  }
}

// The same progress, with each word's on the form that has its meaning. That's where it has to be
// when forms are separated.
pub fn Schedule.beside(self, meanings: Meanings, grouping: Grouping) -> Schedule {
  claim result.is_same_as(self, grouping)
  claim every subject, _ in result.all { subject.is_beside(meanings, grouping) }

  written = meanings.by_word(grouping)
  @renamed(subject => match subject {
    :word(form) if meanings.is_on(form) => subject
    :word(form)
      if written.get(grouping.word(form)) is some(meaning) and not meaning.text.is_blank() =>
        :word(meaning.form)
    else => subject
  })
}

// The same progress, with each phrase's under the name that it has here. One phone may have
// linked "pick up", and another "picked up".
pub fn Schedule.named_as(self, here: Phrases, theirs: Phrases, grouping: Grouping) -> Schedule {
  names =
    Map.of(here.without(theirs).all.keys(), pieces => (phrases.words_of(pieces, grouping), pieces))
  @renamed(subject => match subject {
    :phrase(pieces) if not here.all.has(pieces) =>
      :phrase(names.get(phrases.words_of(pieces, grouping)) else pieces)
    else => subject
  })
}

fn Schedule.renamed(self, name: fn(Subject) -> Subject) -> Schedule {
  Schedule { all: Map.of_pairs(@all.map((subject, made) => (name(subject), made))) }
}

// Whether an item is marked doesn't depend on which forms are known.
pub proof fn same_marks(a: Words, b: Words, linked: Phrases) {
  require identical(a.grouping, b.grouping)
  require every form: Text { a.marked.has(form) == b.marked.has(form) }
  claim every subject: Subject { subject.is_marked(a, linked) == subject.is_marked(b, linked) }
}
