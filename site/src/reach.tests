import ./finder { Finder }
import ./notebook { Notebook }
import ./pages

fn knowing(forms: Str) -> Notebook {
  var notebook = Notebook()
  for form in forms.words() { notebook.set_standing(form, :known) }
  notebook
}

fn count(text: Str, notebook: Notebook) -> Tally {
  grouping = notebook.words.grouping
  Tally(pages.paginate(text), grouping, Finder(notebook.phrases, grouping))
}

fn look_at(text: Str, notebook: Notebook) -> Outlook {
  outlook(text, count(text, notebook), Glossary(notebook.words))
}

fn described(tips: [Tip]) -> List<Text> { tips.map(tip => "{tip.label} {tip.times}") }

test "a text is measured by its running words, and its tips are the commonest unknown ones" {
  seen = look_at("The dogs bark. The dog ran, and a cat saw the dog barking.", knowing("the cats"))
  expect seen.now == Share { known: 4, total: 13 } and seen.now.percent() == 30
  expect described(seen.tips) == ["dog 3", "bark 2", "ran 1", "and 1"]
  expect seen.with_tips == Share { known: 11, total: 13 }
}

test "a marked phrase counts against a text, though she knows all of its words" {
  var notebook = knowing("she give it up")
  text = "She gives it up. She gives."
  expect look_at(text, notebook).now.percent() == 100

  name = notebook.link(["give", "up"], 0)
  seen = look_at(text, notebook)
  expect seen.now == Share { known: 4, total: 6 } and seen.with_tips.percent() == 100
  expect described(seen.tips) == ["give up 1"]

  notebook.set_phrase_known(name, true)
  expect look_at(text, notebook).now.percent() == 100
}

test "texts are ranked by their share, and then by how little is left to learn" {
  notebook = knowing("a")
  texts = ["a a b c", "b", "a a a b b b", "a a b"]
  expect ranked(texts.map(text => look_at(text, notebook))).map(text => text.text_id)
    == ["a a b", "a a a b b b", "a a b c", "b"]
}

test "tips add up over several texts" {
  notebook = knowing("the")
  usages = combined_usages(
    ["the cats the cats the rain", "rains rained cat rain"].map(text => count(text, notebook))
  )
  expect described(best_tips(usages, Glossary(notebook.words), 5)) == ["rain 4", "cat 3"]
}

expect [100, 95, 94, 85, 84, 65, 64].map(level)
  == [Level.easy, :easy, :within_reach, :within_reach, :stretch, :stretch, :hard]
