import ./pages { sentences_in }

expect sentences_in(`Mr. Lee ran. "Stop!" she said. "Why?" It was 1999. We paid 4.50 each`)
  == ["Mr. Lee ran.", `"Stop!" she said.`, `"Why?"`, "It was 1999.", "We paid 4.50 each"]

expect sentences_in("Take plan B. Then go.") == ["Take plan B. Then go."]
expect sentences_in("Take plan B.\nThen go.") == ["Take plan B.", "Then go."]
expect sentences_in("Take it (plan B). Then go.") == ["Take it (plan B).", "Then go."]

// What may stand inside a sentence, and the ways that one may end.
table Middle | text: Str {
  name       | "Rosa"
  word       | "flag"
  mister     | "Mr."
  missus     | "Mrs."
  miss       | "Ms."
  doctor     | "DR."
  street     | "st."
  professor  | "Prof."
  country    | "U.S."
  bracketed  | "(U.S.)"
  morning    | "8 a.m."
  that_is    | "i.e."
  initials   | "J. K."
  accented   | "E\u{301}."
  page       | "p. 12"
  decimal    | "3.5"
}

table End     | text: Str {
  stop        | "go."
  quoted      | "“go.”"
  bracketed   | "(go.)"
  pronoun     | "I."
  two_letters | "us."
  shortened   | "don't."
  longer      | "Profs."
  year        | "1999."
  page        | "p. 12."
  asking      | "the U.S.?"
  shouting    | "plan B!"
  trailing    | "plan B..."
}

// These fit on one page, since a page's end may divide a sentence.
data Drawn { middle: [Middle; 3], end: End }
type DrawnSentences = List<Drawn> where it.size <= 10

fn Drawn.text(self) -> Text { "Then {@middle.map(it => it.text).join(" ")} {@end.text}" }

test "a paragraph is cut into just the sentences that it was made of" (
  first: Drawn,
  rest: DrawnSentences,
) {
  made = [first.text()] + rest.map(it => it.text())
  expect sentences_in(made.join(" ")) == made
}

table Mark   | text: Str {
  footnote   | "[1]"
  long_note  | "[204]"
  two_notes  | "[1, 2]"
  range      | "[3–5]"
  raised     | "¹"
  raised_ten | "⁴⁰"
  face       | "😀"
  heart      | "❤\u{fe0f}"
  thumb      | "👍🏽"
  family     | "👩\u{200d}👧"
  flag       | "🇵🇪"
  keycap     | "1\u{fe0f}\u{20e3}"
  star       | "*"
  underscore | "_"
}

// Some of these end a sentence, and some only before a capital, or at the end of a line.
table Stop | text: Str {
  full     | "go."
  shouted  | "go!"
  quoted   | "go?”"
  trailing | "go…"
  year     | "in 1911."
  title    | "Mr."
  letter   | "B."
}

table Sequel   | text: Str {
  capital      | " On"
  lower_case   | " on"
  number       | " 12 Men"
  unspaced     | "On"
  line         | "\nOn"
  numeral_line | "\n12 men"
  wrapped_line | "\non"
  page_number  | "\n12\n"
}

data Marked { stop: Stop, marks: [Mark; 2], has_both: Bool, is_quoted: Bool, sequel: Sequel }
type MarkedStops = List<Marked> where it.size <= 6

test "sentences end as they would with no marks, which stay with the one before" (
  stops: MarkedStops,
) {
  // A # shows where each stop begins. Every line is long enough to have been wrapped.
  var marked = "So", plain = "So", runs = List<Text>()
  for it in stops {
    runs.push(it.marks[0].text + if it.has_both { it.marks[1].text } else { "" })
    before = " it was a very long way back to the market #{it.stop.text}"
    after = (if it.is_quoted { "”" } else { "" }) + it.sequel.text
    marked.add(before + runs[runs.size - 1] + after)
    plain.add(before + after)
  }

  var expected = sentences_in(plain).join("|")
  for at, it in stops {
    expected = expected.replace_first("#{it.stop.text}", it.stop.text + runs[at])
  }

  expect sentences_in(marked).join("|").replace("#", "") == expected
}

test "a line with no word goes with the sentence after it, unless it's the last" {
  numbers = "{"1 ".repeat(22)}2.[1]"
  long = "After the long day at the market they had to go.[1]"
  expect sentences_in("{numbers}\nOn we go.") == ["{numbers} \n On we go."]
  expect sentences_in("{long}\n{numbers}\nOn we go.") == [long, "{numbers} \n On we go."]
  expect sentences_in("{long}\n{numbers}\n12") == [long, "{numbers} \n 12"]
}
