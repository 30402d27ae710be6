// The notebook as a list, with one entry for each word and each phrase.
import fields
import ./glossary { Glossary }
import ./grouping { Word }
import ./items { Subject }
import ./meanings { Meaning }
import ./phrases { Phrases }
import ./words { Standing }

// `name` is the subject's, and is a field so that the table can sort and search by it.
pub data Entry {
  subject: Subject,
  name: Text,
  other_forms: Text = "",
  meaning: Text,
  standing: Standing,
}

pub Entry is fields.Fields

// Practice leaves these out.
pub fn Entry.needs_meaning(self) -> Bool { @standing == :marked and @meaning.is_blank() }

pub fn list(glossary: Glossary, meanings: Map<Word, Meaning>, all: Phrases) -> List<Entry> {
  var entries = glossary.forms.map((word, forms) => {
    sorted = forms.sorted_by(form => (form.size, form[..]))
    Entry {
      subject: :word(sorted[0]),
      name: sorted[0],
      other_forms: sorted[1..].join(", "),
      meaning: meanings.get(word)?.text else "",
      standing: glossary.standing(word),
    }
  })

  // Removing a word's mark leaves its meaning, which she should still be able to find.
  for word, meaning in meanings {
    if glossary.forms.has(word) { continue }
    entries.push(Entry {
      subject: :word(meaning.form),
      name: meaning.form,
      meaning: meaning.text,
      standing: :new,
    })
  }

  for pieces, phrase in all.all {
    standing: Standing = if phrase.is_known { :known } else { :marked }
    subject = Subject.phrase(pieces)
    entries.push(Entry { subject, name: subject.name(), meaning: phrase.meaning, standing })
  }

  entries.sorted_by(entry => entry.name.lower_ascii())
}
