// Decides whether a sentence gives her meaning away, as "The hill is steep (empinado)" does.
import text_search
import ./meanings { Meaning }
import ./numbers
import ./sentences { Sentence }
import ./tokens { Token }

// A word or a number, as it's compared.
data Term { text: Text, is_word: Bool = false, is_wanted: Bool = false }

// `wanted` has the positions of the words that she's asked about. For a joined word, any one of its
// meanings is too much to show.
pub fn gives_away(sentence: Sentence, wanted: [Int], meaning: Meaning) -> Bool {
  shows(sentence, wanted, meaning.text) or meaning.parts.any(part => shows(sentence, wanted, part))
}

fn shows(sentence: Sentence, wanted: [Int], meaning: Str) -> Bool {
  written = tokens.read(meaning)
  sought = terms(written.tokens, written.ending)

  // It may be just a sign or an emoji.
  if sought.is_empty() { return sentence.text().contains(meaning.trim()) }

  // The words of "40 ovejas" give it away without the number.
  shown = terms(sentence.tokens, sentence.ending, wanted)
  has_run(shown, sought) or has_run(shown.filter(it => it.is_word), sought.filter(it => it.is_word))
}

fn terms(words: [Token], ending: Str, wanted: [Int] = []) -> List<Term> {
  var found = List<Term>()
  for at, word in words {
    found.append(number_terms(word.gap + word.opening))
    found.push(Term { text: text_search.fold(word.form), is_word: true, is_wanted: wanted.has(at) })
    found.append(number_terms(word.closing))
  }

  found + number_terms(ending)
}

fn number_terms(between: Str) -> List<Term> {
  numbers.find(between).map(number => Term { text: text_search.fold(number) })
}

// The words that she's asked about don't count by themselves, since one that's spelled like its
// meaning, such as "hotel", can't help showing it.
fn has_run(shown: [Term], sought: [Term]) -> Bool {
  any start in 0..shown.size - sought.size + 1 {
    (every at, term in sought { shown[start + at].text == term.text })
      and shown[start..start + sought.size].any(term => not term.is_wanted)
  }
}
