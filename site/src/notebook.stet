// All that the reader has learned and practiced, and which pages she has finished. It's saved as
// one value, so a page is never finished without its words, or the other way round.
//
// This file has the rules that always hold. The methods are in its parts, in the folder notebook,
// and those rules bind them there too.
import json { Json }
import time { DayNumber }
import ./finder { Finder }
import ./grouping { Grouping, Join, Obstacle }
import ./items { Subject }
import ./meanings { Meaning, Meanings }
import ./pages { Page, Place }
import ./phrases { Origin, Phrase, Phrases, Pieces }
import ./progress { Answer, Progress }
import ./schedule { Schedule }
import ./sentence_words
import ./sentences { Sentence }
import ./separations { Separation }
import ./words { Standing, Tick, Words }

part notebook/word_standings, notebook/word_meanings, notebook/phrase_changes
part notebook/regrouping, notebook/finishing, notebook/answering, notebook/copies

// Only its methods can change a Notebook, and each has to keep these rules, even one that's added
// later. The exceptions are what she does on purpose, and have claims of their own.
pub type Notebook {
  pub readonly words: Words = Words(),
  pub readonly meanings: Meanings = Meanings(),
  pub readonly phrases: Phrases = Phrases(),
  // For each text's id, the positions of its finished pages.
  pub readonly finished: Map<Text, Set<Int>> = Map(),
  pub readonly schedule: Schedule = Schedule(),
}
  // A form is known only because she said so or finished a page, here or where a copy was made.
  claim every method except [set_standing, tick, finish_page, open_copy, merge_all_but_joins] {
    (old @words.known).has_all(@words.known)
  }
  // A word that lost its mark could count as known.
  claim every method except [set_standing, tick] { @words.marked.has_all(old @words.marked) }
  // A phrase is known only because she said so.
  claim every method except [set_phrase_known, open_copy, merge_all_but_joins] {
    every pieces: Pieces {
      not @phrases.is_known(pieces) or (old @phrases).is_known(pieces)
    }
  }
  // Forms that she has separated are never grouped again.
  claim every method {
    every a: Text, b: Text {
      not (old @words.grouping).are_separated(a, b) or @words.grouping.are_separated(a, b)
    }
  }
  claim every method except [separate, join, open_copy, merge_all_but_joins] {
    identical(@words.grouping, old @words.grouping)
  }
  // What she has written is changed only by typing, and a phrase goes only when she removes it.
  claim every method except [write_meaning] {
    every form, text in old @meanings.by_form {
      text.is_blank() or @meanings.by_form.get(form) == text
    }
  }
  claim every method except [write_phrase_meaning, remove_phrase] {
    every pieces, phrase in old @phrases.all {
      @phrases.all.get(pieces) is some(kept)
        and (phrase.meaning.is_blank() or kept.meaning == phrase.meaning)
    }
  }
  // A phrase keeps the place where she linked it until she links it again, whatever a copy says.
  claim every method except [link, remove_phrase] {
    every pieces, phrase in old @phrases.all {
      @phrases.all.get(pieces) is some(kept) and kept.origin == phrase.origin
    }
  }
  // What stops being marked loses its progress, so it starts afresh if it's marked again.
  claim every method {
    not (old self).schedules_only_marked() or @schedules_only_marked()
  }
  // Writing a meaning, linking a phrase, finishing a page and deleting a text all keep her
  // progress.
  claim every method except [
    answer,
    set_standing,
    tick,
    undo_tick,
    separate,
    join,
    set_phrase_known,
    undo_phrase_tick,
    remove_phrase,
    open_copy,
    merge_all_but_joins,
  ] { identical(@schedule, old @schedule) }

pub Notebook is Json

pub fn Notebook.new() -> Notebook { Notebook {} }

spec fn Notebook.schedules_only_marked(self) -> Bool {
  every subject, _ in @schedule.all { subject.is_marked(@words, @phrases) }
}

// What's marked has the progress that it had in `earlier`, and nothing else has any.
spec fn Notebook.keeps_marked_of(self, earlier: Schedule) -> Bool {
  every subject: Subject {
    @schedule.all.get(subject)
      == if subject.is_marked(@words, @phrases) { earlier.all.get(subject) } else { none }
  }
}

// What's marked has the progress that it had in `own`, or else what it has in `offered`.
spec fn Notebook.fills_in(self, own: Schedule, offered: Schedule) -> Bool {
  every subject: Subject {
    @schedule.all.get(subject)
      == if not subject.is_marked(@words, @phrases) {
        none
      } else if own.has(subject.item(@words.grouping), @words.grouping) {
        own.all.get(subject)
      } else {
        offered.all.get(subject)
      }
  }
}
