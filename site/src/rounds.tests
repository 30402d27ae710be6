import ./meanings { Meaning }

fn word(form: Str) -> Subject { :word(form) }

// Each row has a word, the day that it's due if she has practiced it, and its count. Today is 100.
fn chosen(rows: [(Str, Int?, Int)]) -> Text {
  all = Map.of(
    rows,
    ((form, day, _)) => (
      word(form).item(Grouping()),
      Exercise {
        subject: word(form),
        meaning: Meaning { form, text: "algo" },
        progress: day.map(due => Progress { successes: 1, due }),
      },
    ),
  )
  counted = rows.filter(row => row.2 > 0)
  usages = Map.of(
    counted,
    ((form, _, times)) => (word(form).item(Grouping()), Usage { label: form, times }),
  )
  choose(all, usages, 100).flat_map(subject => subject.forms()).join(" ")
}

test "those practiced before come first, by their due day, and the rest by their count" {
  expect chosen([
    ("ant", none, 0), ("bee", none, 9), ("cat", 100, 1), ("dog", 40, 0), ("eel", 101, 9),
    ("fox", 100, 2),
  ]) == "dog fox cat bee ant"
}

test "what's too far ahead ranks as due today" {
  expect chosen([("ant", 100, 1), ("bee", 900, 2), ("cat", 99, 0), ("dog", 130, 9)])
    == "cat bee ant"
}

test "the alphabet ignores capitals and accents, and a round takes ten" {
  forms = ["zoo", "I", "élite", "fox", "dog", "yak", "ant", "hen", "jay", "owl", "pig", "rat"]
  expect chosen(forms.map(form => (form, none, 1))) == "ant dog élite fox hen I jay owl pig rat"
}

test "not yet sends an item to the end until she remembers it, and only first answers count" {
  var round = Round([word("ant"), word("bee")]), asked = List<Text>()
  for given in [Answer.not_yet, :remembered, :not_yet, :remembered] {
    turn = copy round.turns[0]
    asked += turn.subject.forms()
    round.show_meaning()
    round.answer(given, if turn.is_repeat { none } else { progress.after(none, given, 100) })
  }

  expect asked == ["ant", "bee", "ant", "ant"] and round.turns.is_empty()
  expect (round.remembered, round.answered) == (1, 2)
}

test "an answer that didn't count isn't counted in the round either" {
  var round = Round([word("ant")])
  round.show_meaning()
  round.answer(each(:remembered, :not_yet), none)
  expect round == Round()
}
