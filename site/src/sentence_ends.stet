// Says where a sentence ends, inside a paragraph. Pages don't go by this, so it's free to change.
import unicode
import ./tokens { Token }

const titles = ["mr", "mrs", "ms", "dr", "st", "prof"]

pub fn is_between(last: Token, next: Token) -> Bool {
  if next.gap.is_empty() { return false }

  is_closed = has_stop(last.closing) and not is_abbreviation(last, last.closing)
  if next.spelling[0] is 'a'..='z' { return is_closed and last.closing == "." }

  is_closed or has_stop(next.gap.trim())
}

// How much of the gap before `next` belongs to the sentence that has ended, as the number in "It
// was 1999." does.
pub fn share_of_gap(next: Token) -> Int {
  if has_stop(next.gap.trim()) { next.gap.size } else { 0 }
}

fn is_abbreviation(word: Token, closing: Str) -> Bool {
  without_closers(closing) == "."
    and (titles.has(word.form) or (word.form.char_count() == 1 and word.form != "I"))
}

fn has_stop(text: Str) -> Bool {
  var bare = without_closers(text)
  bare.next_back() is some(c) and is_stop(c)
}

fn without_closers(text: Str) -> Str { unicode.split_suffix_where(text, is_closer).0 }

fn is_stop(c: Char) -> Bool { c is '.' | '!' | '?' | '…' }

fn is_closer(c: Char) -> Bool { c is '"' | '\'' | '”' | '’' | ')' | '»' }
