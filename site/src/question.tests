import ./books { SavedText }
import ./meanings { Meaning }
import ./notebook { Notebook }
import ./separations { Separation }
import ./tokens

const put_on: Subject = :phrase(["put", "on"])

// What's highlighted is in brackets. She has linked "put on".
fn asked(
  subject: Subject,
  bodies: [Str],
  meaning: Str = "algo",
  is_known: Bool = false,
  origin: Origin? = none,
) -> Text {
  var notebook = Notebook()
  notebook.set_phrase_known(notebook.link(["put", "on"], 0), is_known)
  notebook.separate(Separation(["building"]))
  all = bodies.map(body => Book("id", SavedText { title: "Title", body }))
  grouping = notebook.words.grouping
  exercise = Exercise {
    subject,
    meaning: Meaning { form: subject.name(), text: meaning },
    origin,
    progress: none,
  }

  parts = sentence_for(exercise, all, grouping, Finder(notebook.phrases, grouping))
  Text(parts.map(part => if part.is_wanted { "[{part.text}]" } else { part.text }).join("").trim())
}

test "a word is asked where it isn't a piece of a phrase, marked or known" {
  is_known = each(true, false)
  expect asked(
    :word("put"),
    ["Put the book on it. Put on your hat.", "He puts it here."],
    is_known: is_known,
  ) == "He [puts] it here."
  expect asked(:word("put"), ["Put on a hat and put it away."], is_known: is_known)
    == "Put on a hat and [put] it away."
  expect asked(:word("put"), ["Put on your hat."], is_known: is_known) == "[put]"
}

test "a word between the pieces of a phrase is asked there" {
  expect asked(:word("hat"), ["“Put your hat on!”"]) == "“Put your [hat] on!”"
}

test "a separated form isn't taken for the word" {
  expect asked(:word("build"), ["A building. He builds."]) == "He [builds]."
}

test "a phrase is asked at the first place where its pieces are closest, in any text" {
  expect asked(put_on, ["Put the book on it.", "Put a hat on, and put it on. Put that on."])
    == "Put a hat on, and [put] it [on]."
  expect asked(put_on, ["Put it on.", "She puts on a hat. Put on yours."])
    == "She [puts] [on] a hat."
}

fn linked_at(indexes: List<Int>, position: Int = 0) -> Origin {
  Origin { text_id: "id", position, indexes }
}

test "the very words that she linked are highlighted, even if a piece comes twice" {
  expect asked(put_on, ["Go. Put that on top on."], origin: linked_at([1, 5]))
    == "[Put] that on top [on]."
}

test "a phrase isn't asked where she linked a form that she has since separated from it" {
  text = "Smoke is building up. They build it up."
  expect asked(:phrase(["build", "up"]), [text], origin: linked_at([2, 3])) == "[build up]"
  expect asked(:phrase(["building", "up"]), [text], origin: linked_at([2, 3]))
    == "Smoke is [building] [up]."
}

test "a damaged copy may name a place that the text doesn't have" {
  origin = each(
    linked_at([]),
    linked_at([-1, 99]),
    linked_at([0, 1]),
    linked_at([0, 5]),
    linked_at([0, 3], position: 1),
    linked_at([0, 3], position: -1),
  )
  expect asked(put_on, ["Put your coat on. Put on a hat."], origin: origin) == "[Put] [on] a hat."
}

test "with no place for it, the item is asked alone" {
  expect asked(put_on, ["Put it. On we go."]) == "[put on]" and asked(:word("hat"), []) == "[hat]"
}

test "the whole sentence is shown, however long" {
  sentence = "{"and so ".repeat(20)}hat{" and so".repeat(20)}."
  expect asked(:word("hat"), [sentence]) == sentence.replace("hat", "[hat]")
}

test "a sentence that has her meaning in it is passed over" {
  lesson = "Hat: el Sombrero de paja."
  expect asked(
    :word("hat"),
    [lesson, "My hat."],
    meaning: each("sombrero", " el sombrero de pája!"),
  ) == "My [hat]."
  expect asked(:word("hat"), [lesson], meaning: "paja") == "[hat]"
  expect asked(:word("hat"), [lesson], meaning: each("sombra", "el gorro", "?", "hat"))
    == "[Hat]: el Sombrero de paja."
}

test "a number counts however it's written, and the words of a meaning are enough without it" {
  (meaning, lesson) = each(
    ("1000", "1,000"),
    ("1/2", "½"),
    ("40", "10,20,40"),
    ("40", "30-40"),
    ("3RO", "3ro"),
    ("40 ovejas", "ovejas"),
    ("dos ovejas", "dos (2) ovejas"),
    ("hat 5", "5"),
  )
  expect asked(:word("hat"), ["A hat {lesson}."], meaning: meaning) == "[hat]"
}

// What a meaning may be made of. No two of them are the same number.
table Bit   | text: Str {
  word      | "cuarenta"
  accented  | "año"
  forty     | "40"
  longer    | "400"
  ending    | "140"
  four      | "4"
  decimal   | "4.40"
  thousands | "40,000"
  fraction  | "1/2"
  smaller   | "1/25"
  quarter   | "¼"
  ordinal   | "40th"
  time      | "3:30"
  price     | "$7"
  sign      | "%"
  emoji     | "🎩"
}

table Frame | before: Str            | after: Str {
  first     | ""                     | " - Put on a hat."
  between   | "Put ("                | ") on a hat."
  joined    | "Put on a hat="        | ", Rosa."
  last      | "Put on a hat, 9, or " | "."
  noted     | "Put on a hat: "       | "¹"
}

test "no question has her meaning in it, whatever that's made of" (
  first: Bit,
  second: Bit?,
  frame: Frame,
) {
  meaning = if second is some(bit) { "{first.text} {bit.text}" } else { Text(first.text) }
  texts = ["{frame.before}{meaning}{frame.after}", "Put a hat on."]
  expect asked(:word("hat"), texts.map(it => it[..]), meaning: meaning) == "Put a [hat] on."

  // She linked the phrase in the sentence that gives it away.
  forms = tokens.read(texts[0]).tokens.map(token => token.form)
  origin = linked_at(["put", "on"].filter_map(piece => forms.find(piece)))
  expect asked(put_on, texts.map(it => it[..]), meaning: meaning, origin: origin)
    == "[Put] a hat [on]."
}

test "nothing but her whole meaning makes a sentence be passed over" {
  for meaning in Bit.all {
    for other in Bit.all.filter(bit => bit != meaning) {
      expect asked(:word("hat"), ["A hat ({other.text})."], meaning: meaning.text)
        == "A [hat] ({other.text})."
    }
  }
}
