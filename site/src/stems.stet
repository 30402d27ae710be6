// Finds what the regular forms of an English word have in common, by spelling alone.
//
// A stem is only ever compared with other stems, so it needn't be a word: "dance" and "dancing"
// both give "danc". It never depends on which texts are saved, so adding a text can't regroup
// words.
import ./word_lists

// Takes a form such as "stopped" or "maria's". One that was saved before styled capitals such as 𝐑
// were put in lower case may have capitals.
pub fn stem(given: Str) -> Text {
  form = given.lower_ascii()
  if word_lists.uninflected.has(form) { return form }

  singular = word_lists.odd_forms.get(form) else without_s(form.trim_suffix("'s"))
  if word_lists.uninflected.has(singular) { return singular }

  // "Lowered" has to go wherever "lower" does.
  plain = without_verb_ending(singular)
  smoothed(word_lists.plain_adjectives.get(plain) else plain)
}

fn without_s(form: Str) -> Str {
  if word_lists.uninflected.has(form) or word_lists.takes_es.has(form) { return form }
  if form.strip_suffix("es") is some(rest) and word_lists.takes_es.has(rest) { return rest }
  if form.strip_suffix("s") is some(rest) and word_lists.takes_s.has(rest) { return rest }

  is_plural = form.size > 3 and not ["ss", "us", "sis"].any(ending => form.ends_with(ending))
  if is_plural { form.trim_suffix("s") } else { form }
}

fn without_verb_ending(form: Str) -> Text {
  // "Agreed" and "freed" have an ending, but "need" and "speed" don't.
  if form.ends_with("eed") {
    return if word_lists.verbs_in_ee.has(form.trim_suffix("d")) {
      form.trim_suffix("d")
    } else {
      form
    }
  }

  // "Thing" and "shed" have no vowel before what looks like an ending.
  rest = form.strip_suffix("ing") else form.strip_suffix("ed") else return form
  if not any at in 0..rest.size { is_vowel(rest, at) } { return form }

  respelled(rest)
}

// Undoes the change of spelling that came with -ed or -ing.
fn respelled(rest: Str) -> Text {
  if word_lists.odd_spellings.get(rest) is some(verb) { return verb }
  if ends_with_doubled_consonant(rest) and rest.size > 3 { return rest[..rest.size - 1] }
  if is_short(rest) or rest.ends_with("u") or word_lists.keeps_e.has("{rest}e") { return "{rest}e" }

  rest
}

// Drops the differences that are left between a word and its forms, once their endings are gone.
fn smoothed(word: Str) -> Text {
  if word.size <= 2 or word_lists.keeps_e.has(word) { return word }
  if word.strip_suffix("y") is some(rest) and not is_vowel(rest, rest.size - 1) { return "{rest}i" }

  // The e stays on a short word, or "hope" would be taken for "hop".
  rest = word.strip_suffix("e") else return with_single_l(word)
  if rest.size <= 2 or is_short(rest) or rest.ends_with("e") { word } else { with_single_l(rest) }
}

// "Travelled" is a form of "travel", but "filled" isn't one of "fil".
fn with_single_l(word: Str) -> Str {
  if word.ends_with("ll") and syllables(word) > 1 { word[..word.size - 1] } else { word }
}

// Words that end in ll, ss, ff or zz usually do so without any ending, so those aren't counted.
fn ends_with_doubled_consonant(word: Str) -> Bool {
  ["bb", "dd", "gg", "kk", "mm", "nn", "pp", "rr", "tt", "vv"].any(pair => word.ends_with(pair))
}

// A short word, such as "hop" or "us", has one syllable, and ends with one vowel and one consonant.
// It would have doubled that consonant before an ending, so "hoped" has to come from "hope".
fn is_short(word: Str) -> Bool {
  last = word.size - 1
  if last < 1 or syllables(word) != 1 { return false }
  if is_vowel(word, last) or word[last] is 'w' | 'x' | 'y' { return false }

  is_vowel(word, last - 1) and (last == 1 or not is_vowel(word, last - 2))
}

fn syllables(word: Str) -> Int {
  var count = 0
  for at in 0..word.size {
    if is_vowel(word, at) and (at == 0 or not is_vowel(word, at - 1)) { count += 1 }
  }

  count
}

fn is_vowel(word: Str, at: Int) -> Bool {
  if at == 0 { return word[at] is 'a' | 'e' | 'i' | 'o' | 'u' }

  match word[at] {
    'a' | 'e' | 'i' | 'o' => true
    'u' => word[at - 1] != 'q'
    'y' => word[at - 1] is not 'a' | 'e' | 'i' | 'o' | 'u'
    else => false
  }
}
