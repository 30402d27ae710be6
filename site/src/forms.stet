// Lists the forms of a word that the reader has met, and works out how to separate some of them.
import ./books { Book }
import ./glossary { Glossary }
import ./notebook { Notebook }
import ./separations { Separation, Sides }
import ./stems

// The forms that are in her texts or her notebook, shortest first.
pub fn met(form: Text, all: [Book], notebook: Notebook, glossary: Glossary) -> List<Text> {
  grouping = notebook.words.grouping
  word = grouping.word(form)
  in_texts = all.flat_map(book => book.forms_of(word, grouping))

  // The glossary has only the forms that are marked or known.
  noted = notebook.meanings.by_form.keys() + notebook.phrases.all.keys().flat_map(pieces => pieces)
  in_notes = noted.filter(other => grouping.word(other) == word)
  joined: List<Text> = if word is :joined(members) { members } else { [] }

  found = Set.of([form] + joined + glossary.forms_of(word) + in_notes + in_texts)
  found.keys().sorted_by(other => (other.size, other[..]))
}

// Puts the ticked forms of a word apart from its others.
pub fn separation(group: [Text], ticked: Set<Text>) -> Separation {
  claim every a: Text, b: Text {
    result.keeps_apart(a, b) == (group.has(a) and group.has(b) and ticked.has(a) != ticked.has(b))
  }

  sides = Sides {
    ticked: group.filter(form => ticked.has(form)),
    others: group.filter(form => not ticked.has(form)),
  }

  Separation { split: leaving(group, ticked), sides }
}

// Which forms have to leave the rest of their stem, so that the ticked ones are apart from the
// others.
//
// Forms that she meets later will join those that stay, so the side with the stem's shortest form
// stays. "Buildings" is the exception, as it belongs with "building" wherever that goes.
fn leaving(group: [Text], ticked: Set<Text>) -> List<Text> {
  claim every a in group {
    every b in group {
      stems.stem(a) != stems.stem(b)
        or (result.has(a) == result.has(b)) == (ticked.has(a) == ticked.has(b))
    }
  }

  side = group.filter(
    form => shortest(group, stems.stem(form)) is some(first)
      and ticked.has(form) != ticked.has(first)
  )
  plurals = side.filter(form => form.ends_with("ing")).map(form => "{form}s")
  side + plurals.filter(form => not group.has(form))
}

fn shortest(group: [Text], stem: Text) -> Text? {
  group.first_where(form => stems.stem(form) == stem)
}
