// Lists the forms of a word that the reader has met, and works out how to separate some of them.
import ./books { Book }
import ./glossary { Glossary }
import ./notebook { Notebook }

// The forms that are in her texts or her notebook, shortest first.
pub fn met(form: Text, all: [Book], notebook: Notebook, glossary: Glossary) -> List<Text> {
  grouping = notebook.words.grouping
  word = grouping.word(form)
  in_texts = all.flat_map(book => book.forms_of(word, grouping))

  // The glossary has only the forms that are marked or known.
  noted = notebook.meanings.by_form.keys() + notebook.phrases.all.keys().flat_map(pieces => pieces)
  in_notes = noted.filter(other => grouping.word(other) == word)

  found = Set.of([form] + glossary.forms_of(word) + in_notes + in_texts)
  found.keys().sorted_by(other => (other.size, other[..]))
}

// Which forms to take out of the group, so that the ticked ones are apart from the others.
//
// Forms that she meets later will join those that stay, so the side with the shortest form stays.
// "Buildings" is the exception, as it belongs with "building" wherever that goes.
pub fn leaving(group: [Text], ticked: Set<Text>) -> List<Text> {
  claim every a in group {
    every b in group {
      (result.has(a) == result.has(b)) == (ticked.has(a) == ticked.has(b))
    }
  }

  shortest = group.first() else return []
  side = group.filter(form => ticked.has(form) != ticked.has(shortest))
  plurals = side.filter(form => form.ends_with("ing")).map(form => "{form}s")
  side + plurals.filter(form => not group.has(form))
}
