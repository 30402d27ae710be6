// Writing a word's meaning.
part of notebook

// Writing a word's first meaning marks it, since she wouldn't explain a word that she knows. If
// it's marked already, this form gets a mark too, which stays with the meaning in a separation.
pub fn Notebook.write_meaning(edit self, form: Text, text: Text) {
  spec before = old self
  spec is_first =
    not before.meanings.is_written(before.words.grouping.word(form), before.words.grouping)
  claim @meanings.is_rewrite_of(before.meanings, form, text, @words.grouping)
  claim if not text.is_blank() and (is_first or before.words.standing(form) == :marked) {
    @words.marked.has(form)
  } else {
    identical(@words, before.words)
  }

  claim every other: Text {
    @words.grouping.are_grouped(other, form)
      or @words.standing(other) == before.words.standing(other)
  }

  claim before.words.known.has_all(@words.known) and @words.marked.has_all(before.words.marked)

  needs_mark = not text.is_blank()
    and (@words.is_marked(form)
      or not @meanings.is_written(@words.grouping.word(form), @words.grouping))
  @meanings.write(form, text, @words.grouping)
  if needs_mark { @words.set_standing(form, :marked) }
}

// The rest of this file is only for proofs. The page calls none of it.

// Whichever forms she goes on to separate, the form that she wrote on shows what she wrote.
pub fn meaning_stays(
  before: Notebook,
  form: Text,
  text: Text,
  made: Separation,
) -> ProofOnly<Bool> {
  claim result

  var after = copy before
  after.write_meaning(form, text)
  after.separate(made)
  shown = copy after.meanings.by_word(after.words.grouping).get(after.words.grouping.word(form))
  proof_only(text.is_empty() or shown == Meaning { form, text })
}
