// The meanings that the reader has written for single words.
//
// They're kept apart from what she knows, so that typing one doesn't make the page index all of
// her words again.
import json { Json }
import text_search
import ./grouping { Grouping, Word }

// A word's meaning is on the form where she last wrote it, and goes with that form if she separates
// it.
pub type Meanings { pub readonly by_form: Map<Text, Text> = Map() }
pub Meanings is Json

// `form` is what she wrote it on, which for a phrase is its name. If she has joined words that each
// had a meaning, `text` is made of `parts`.
pub data Meaning { form: Text, text: Text, parts: List<Text> = [] }

fn Meaning.is_blank(self) -> Bool { @parts.is_empty() and @text.is_blank() }

spec fn Meaning.shows(self, written: Text) -> Bool {
  if @parts.is_empty() {
    not @text.is_blank() and @text.trim() == written
  } else {
    @parts.has(written)
  }
}

// Its parts are all different, and its text has them in order.
spec fn Meaning.is_tidy(self) -> Bool {
  (@parts.is_empty() or @text == @parts.join("; "))
    and (every i in 1..@parts.size { alphabetical(@parts[i - 1]) <= alphabetical(@parts[i]) })
    and every i in 0..@parts.size {
      every j in 0..i { @parts[j] != @parts[i] }
    }
}

fn alphabetical(text: Text) -> (Text, Text) { (text_search.fold(text), text) }

fn Meaning.plus(self, form: Text, text: Text) -> Meaning {
  claim result.form == if @is_blank() and not text.is_blank() { form } else { @form }
  claim result.is_blank() == (@is_blank() and text.is_blank())
  claim every written: Text {
    result.shows(written) == (@shows(written) or (not text.is_blank() and written == text.trim()))
  }

  claim result.is_tidy() or not @is_tidy()

  if text.is_blank() { return self }
  if @is_blank() { return Meaning { form, text } }

  var parts: List<Text> = if @parts.is_empty() { [@text.trim()] } else { copy @parts }
  if not parts.has(text.trim()) { parts.push(text.trim()) }
  parts.sort_by(alphabetical)
  Meaning { form: @form, text: parts.join("; "), parts }
}

pub fn Meanings.new() -> Meanings { Meanings {} }

// An empty text erases the meaning that was there.
pub fn Meanings.write(edit self, form: Text, text: Text, grouping: Grouping) {
  claim @is_rewrite_of(old self, form, text, grouping)

  word = grouping.word(form)
  @by_form.retain((other, _) => grouping.word(other) != word)
  if not text.is_empty() { @by_form[form] = text }
}

// The text is on this form and on no other form of its word, and other words are as they were.
pub spec fn Meanings.is_rewrite_of(
  self,
  before: Meanings,
  form: Text,
  text: Text,
  grouping: Grouping,
) -> Bool {
  every other: Text {
    @by_form.get(other)
      == if not grouping.are_grouped(other, form) {
        before.by_form.get(other)
      } else if other == form and not text.is_empty() {
        some(text)
      } else {
        none
      }
  }
}

pub fn Meanings.is_on(self, form: Text) -> Bool {
  @by_form.get(form) is some(text) and not text.is_blank()
}

// Whether she has written more than spaces for this word.
pub fn Meanings.is_written(self, word: Word, grouping: Grouping) -> Bool {
  @by_form.any((form, text) => not text.is_blank() and grouping.word(form) == word)
}

// A joined word has the meanings of both, each on its own form, until she writes another.
pub fn Meanings.by_word(self, grouping: Grouping) -> Map<Word, Meaning> {
  claim every word: Word { result.has(word) == @explains(word, grouping) }
  claim every word, meaning in result {
    grouping.word(meaning.form) == word and @by_form.has(meaning.form)
  }

  claim every form, text in @by_form {
    if every other, _ in @by_form { other == form or not grouping.are_grouped(other, form) } {
      result.get(grouping.word(form)) == Meaning { form, text }
    }
  }

  // A word shows all that's written on its forms.
  claim every form, text in @by_form {
    text.is_blank()
      or (result.get(grouping.word(form)) is some(meaning) and meaning.shows(text.trim()))
  }

  claim every _, meaning in result { meaning.is_tidy() }
  claim every _, meaning in result { meaning.is_blank() or @is_on(meaning.form) }

  var found = Map<Word, Meaning>()
  for form, text in @by_form {
    word = grouping.word(form)
    found[word] = if found.get(word) is some(earlier) {
      earlier.plus(form, text)
    } else {
      Meaning { form, text }
    }
  }

  found
}

pub spec fn Meanings.explains(self, word: Word, grouping: Grouping) -> Bool {
  any form, _ in @by_form { grouping.word(form) == word }
}

// A word that had a meaning here has just what it had, and any other word has the backup's.
pub spec fn Meanings.is_merge_of(
  self,
  here: Meanings,
  backup: Meanings,
  grouping: Grouping,
) -> Bool {
  every form: Text {
    @by_form.get(form)
      == if here.is_written(grouping.word(form), grouping) {
        here.by_form.get(form)
      } else {
        backup.by_form.get(form)
      }
  }
}

// Adds a backup's meanings for the words that have none here, or only spaces.
pub fn Meanings.merge(edit self, other: Meanings, grouping: Grouping) {
  claim @is_merge_of(old self, other, grouping)

  with_text = @by_form.keys().filter(form => not @by_form[form].is_blank())
  written = Set.of(with_text.map(form => grouping.word(form)))
  prove every word: Word { written.has(word) == @is_written(word, grouping) }
  @by_form.retain((form, _) => written.has(grouping.word(form)))
  for form, text in other.by_form {
    invariant every any_form: Text {
      @by_form.get(any_form)
        == if written.has(grouping.word(any_form)) {
          (old @by_form).get(any_form)
        } else if _rest.has(any_form) {
          none
        } else {
          other.by_form.get(any_form)
        }
    }

    if not written.has(grouping.word(form)) { _ = @by_form.get_or_insert(form, text) }
  }
}
