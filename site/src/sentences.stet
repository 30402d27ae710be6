// Cuts a paragraph into sentences, where sentence_ends.stet says that they end.
import ./page_breaks { Paragraph }
import ./sentence_ends
import ./tokens { Line, Token }

pub data Sentence { tokens: List<Token>, ending: Text = "", starts_paragraph: Bool = false }

// The sentence as it's written.
pub fn Sentence.text(self) -> Text {
  parts = @tokens.map(token => token.gap + token.opening + token.spelling + token.closing)
  (parts.join("") + @ending).trim()
}

// `words` is what reading the paragraph gave. A sentence also ends before each of `page_starts`,
// since it can't go on to the next page.
pub fn cut(paragraph: Paragraph, take words: Line, page_starts: Set<Int>) -> List<Sentence> {
  parted = gaps_parted_by_lines(paragraph, words)
  if parted.get(0) is some(parts) and not words.tokens.is_empty() {
    words.tokens[0].gap = as_lines(parts)
  }

  var found = List<Sentence>(), current = Sentence { tokens: [], starts_paragraph: true }
  for at, edit token in words.tokens {
    if current.tokens.last() is some(last)
        and (parted.has(at) or page_starts.has(at) or sentence_ends.is_between(last, token)) {
      (current.ending, token.gap) = if parted.get(at) is some(parts) {
        (parts[0], as_lines(parts[1..]))
      } else {
        sentence_ends.divide_gap(last, token)
      }

      found.push(replace(edit current, Sentence { tokens: [] }))
    }

    current.tokens.push(token)
  }

  // The last lines may have no word, as a page number has none.
  last_parts = parted.get(words.tokens.size) else [words.ending]
  current.ending = last_parts[0]
  found.push(current)
  if last_parts.size > 1 {
    found.push(Sentence { tokens: [], ending: as_lines(last_parts[1..]) })
  }

  found
}

// Each gap in which a line's end ends a sentence, cut at every such end. The key is the position of
// the word after the gap, and what follows the last word counts as one more gap.
fn gaps_parted_by_lines(paragraph: Paragraph, words: Line) -> Map<Int, List<Text>> {
  var cuts = Map<Int, List<Int>>(), at = 0, gap_start = 0
  for offset in ending_offsets(paragraph) {
    // Two lines are joined by a space, and a space is always in a gap.
    while words.tokens.get(at) is some(token) and offset >= gap_start + token.gap.size {
      gap_start += token.written_size()
      at += 1
    }

    cuts.get_or_insert(at, []).push(offset - gap_start)
  }

  Map.of_pairs(
    cuts.map(
      (next, offsets) => (next, parts_of(words.tokens.get(next)?.gap else words.ending, offsets))
    )
  )
}

// The places in the paragraph's text, in bytes, where a line and a sentence both end.
fn ending_offsets(paragraph: Paragraph) -> List<Int> {
  var offsets = List<Int>(), offset = 0
  for at, line in paragraph.lines {
    offset += line.size
    if paragraph.lines.get(at + 1) is some(next) and sentence_ends.is_between_lines(line, next) {
      offsets.push(offset)
    }

    offset += " ".size
  }

  offsets
}

fn parts_of(gap: Str, cuts: List<Int>) -> List<Text> {
  bounds = [0] + cuts + [gap.size]
  List.filled_by(cuts.size + 1, at => Text(gap[bounds[at]..bounds[at + 1]]))
}

// Where a line with no word begins a sentence, it keeps its break, which is drawn as a space.
fn as_lines(parts: [Text]) -> Text { parts.join(" \n") }
