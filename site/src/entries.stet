// The notebook as a list, with one entry for each word and each phrase.
import fields
import ./glossary { Glossary }
import ./phrases { Phrases }
import ./words { Standing }

// `pieces` is empty for a word.
pub data Entry {
  name: Text,
  other_forms: Text = "",
  meaning: Text,
  standing: Standing,
  pieces: List<Text> = [],
}

pub Entry is fields.Fields

pub fn list(glossary: Glossary, all: Phrases) -> List<Entry> {
  word_entries = glossary.forms.map((word, forms) => {
    sorted = forms.sorted_by(form => (form.size, form[..]))
    Entry {
      name: sorted[0],
      other_forms: sorted[1..].join(", "),
      meaning: glossary.meaning(word),
      standing: glossary.standing(word),
    }
  })

  phrase_entries = all.all.map((pieces, phrase) => Entry {
    name: pieces.join(" "),
    meaning: phrase.meaning,
    standing: if phrase.is_known { :known } else { :marked },
    pieces,
  })

  (word_entries + phrase_entries).sorted_by(entry => entry.name.lower_ascii())
}
