// Finishing a page, and taking that back.
part of notebook

// What finishing a page changed, for undoing it.
pub data Receipt { place: Place, was_finished: Bool, added: Set<Text> }

pub fn Notebook.finished_pages(self, text_id: Text) -> Set<Int> {
  @finished.get(text_id) else Set()
}

pub fn Notebook.finish_page(edit self, place: Place, page: Page) -> Receipt {
  spec before = old self
  spec left_unmarked =
    before.forms_outside_phrases(page).filter(form => before.words.standing(form) != :marked)
  claim every form: Text {
    @words.known.has(form) == (before.words.known.has(form) or left_unmarked.has(form))
  }

  claim every form in left_unmarked { page.has_form(form) and @words.standing(form) == :known }
  claim every form: Text {
    left_unmarked.has(form)
      == (before.stands_free(form, page.sentences) and before.words.standing(form) != :marked)
  }

  // No word becomes known unless she had one of its forms in front of her.
  claim every form: Text {
    if @words.standing(form) == :known and before.words.standing(form) != :known {
      any seen: Text {
        page.has_form(seen) and @words.grouping.are_grouped(seen, form)
      }
    }
  }

  // She loses nothing by turning a page, and no phrase becomes known by it.
  claim every form: Text {
    before.words.standing(form) == :new or @words.standing(form) == before.words.standing(form)
  }

  claim identical(@phrases, before.phrases) and identical(@meanings, before.meanings)
  claim identical(@words.grouping, before.words.grouping)
    and identical(@words.marked, before.words.marked)
  claim every other: Place {
    @is_finished(other) == (before.is_finished(other) or other == place)
  }

  // The receipt has just what changed.
  claim result.place == place
  claim result.was_finished == before.is_finished(place)
  claim every form: Text {
    result.added.has(form) == (@words.known.has(form) and not before.words.known.has(form))
  }

  added = @words.read_past(@forms_outside_phrases(page))
  was_finished = not @finished.get_or_insert(place.text_id, Set()).add(place.position)
  Receipt { place, was_finished, added }
}

// She may have marked "give up" without knowing "give", so a marked phrase holds its words back.
fn Notebook.forms_outside_phrases(self, page: Page) -> List<Text> {
  claim every form in result { page.has_form(form) }
  claim every form: Text { result.has(form) == @stands_free(form, page.sentences) }

  finder = Finder(@phrases, @words.grouping)
  var forms = List<Text>()
  for number, sentence in page.sentences {
    invariant every form: Text {
      forms.has(form) == @stands_free(form, page.sentences[..number])
    }

    spec earlier = forms
    found = finder.find(sentence_words.of(sentence, @words.grouping))
    for at, token in sentence.tokens {
      invariant every form: Text {
        forms.has(form)
          == (earlier.has(form) or any done in 0..at {
            sentence.tokens[done].form == form and not @is_in_marked_phrase(sentence, done)
          })
      }

      if not found.any(phrase => phrase.holds_back(at)) { forms.push(token.form) }
    }
  }

  forms
}

pub fn Notebook.undo_finish(edit self, receipt: Receipt) {
  claim (old @words.known).has_all(@words.known)
  claim identical(@phrases, old @phrases) and identical(@words.grouping, old @words.grouping)
  claim identical(@words.marked, old @words.marked) and identical(@meanings, old @meanings)
  claim every form: Text {
    @words.known.has(form) == ((old @words.known).has(form) and not receipt.added.has(form))
  }

  claim every place: Place {
    is_undone = place == receipt.place and not receipt.was_finished
    @is_finished(place) == ((old self).is_finished(place) and not is_undone)
  }

  // Whatever she has done since, a marked word stays marked, and no word becomes known.
  claim every form: Text {
    @words.standing(form) == (old @words).standing(form)
      or ((old @words).standing(form) == :known and @words.standing(form) == :new)
  }

  @words.take_back(receipt.added)
  if not receipt.was_finished and edit @finished.get(receipt.place.text_id) is some(positions) {
    positions.swap_remove(receipt.place.position)
  }
}

// This is for a text that she deletes. Her words, and her progress in practice, all stay.
pub fn Notebook.forget_finished_pages(edit self, text_id: Text) {
  claim identical(self, Notebook { ..old self, finished: @finished })
  claim every place: Place {
    @is_finished(place) == ((old self).is_finished(place) and place.text_id != text_id)
  }

  @finished.swap_remove(text_id)
}

// The rest of this file is only for proofs. The page calls none of it.

// Undoing a finish at once leaves her knowing what she knew, with the same pages to read.
pub fn undo_finish_restores(before: Notebook, place: Place, page: Page) -> ProofOnly<Bool> {
  claim result

  var after = copy before
  after.undo_finish(after.finish_page(place, page))
  proof_only(
    after.words == before.words
      and every other: Place { after.is_finished(other) == before.is_finished(other) },
  )
}

spec fn Notebook.is_finished(self, place: Place) -> Bool {
  @finished.get(place.text_id) is some(positions) and positions.has(place.position)
}

// Whether these sentences have this form somewhere that isn't a piece of a marked phrase.
spec fn Notebook.stands_free(self, form: Text, sentences: [Sentence]) -> Bool {
  any sentence in sentences {
    any at, token in sentence.tokens {
      token.form == form and not @is_in_marked_phrase(sentence, at)
    }
  }
}

spec fn Notebook.is_in_marked_phrase(self, sentence: Sentence, at: Int) -> Bool {
  words = sentence.tokens.map(token => @words.grouping.word(token.form))
  Finder(@phrases, @words.grouping)
    .find(words)
    .any(found => not found.is_known and found.positions.has(at))
}
