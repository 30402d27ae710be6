// What there is to practice: each marked word and each marked phrase that has a meaning.
import time { DayNumber }
import ./glossary { Glossary }
import ./grouping { Word }
import ./items { Item, Subject }
import ./meanings { Meaning }
import ./phrases { Origin, Phrases }
import ./progress { Progress }

// For a word, `subject` has the form that she wrote the meaning on. Only a phrase has an `origin`.
pub data Exercise {
  subject: Subject,
  meaning: Meaning,
  origin: Origin? = none,
  progress: Progress?,
}

pub type Exercises = Map<Item, Exercise>

pub fn Exercise.due_day(self, today: DayNumber) -> Int { progress.due_day(@progress, today) }

pub fn Exercise.is_due(self, today: DayNumber) -> Bool { progress.is_due(@progress, today) }

pub fn list(
  glossary: Glossary,
  meanings: Map<Word, Meaning>,
  linked: Phrases,
  practiced: Map<Item, Progress>,
) -> Exercises {
  claim every word: Word {
    result.has(:word(word))
      == (glossary.standing(word) == :marked
        and meanings.get(word) is some(meaning)
        and not meaning.text.is_blank())
  }

  claim every pieces: phrases.Pieces {
    result.has(:phrase(pieces))
      == (linked.all.get(pieces) is some(phrase)
        and not phrase.is_known
        and not phrase.meaning.is_blank())
  }

  claim every item, exercise in result { exercise.progress == practiced.get(item) }

  var found = Map<Item, Exercise>()
  for word, meaning in meanings {
    if meaning.text.is_blank() or glossary.standing(word) != :marked { continue }
    item: Item = :word(word)
    found[item] = Exercise { subject: :word(meaning.form), meaning, progress: practiced.get(item) }
  }

  for pieces, phrase in linked.all {
    if phrase.meaning.is_blank() or phrase.is_known { continue }
    item: Item = :phrase(pieces)
    subject = Subject.phrase(pieces)
    found[item] = Exercise {
      subject,
      meaning: Meaning { form: subject.name(), text: phrase.meaning },
      origin: phrase.origin,
      progress: practiced.get(item),
    }
  }

  found
}

// The first day on which any of them is due.
pub fn next_day(all: Exercises, today: DayNumber) -> Int? {
  claim (result is none) == all.is_empty()
  claim if result is some(day) {
    (any _, exercise in all { exercise.due_day(today) == day })
      and every _, exercise in all { day <= exercise.due_day(today) <= today + 30 }
  }

  all.map((_, exercise) => exercise.due_day(today)).min()
}
