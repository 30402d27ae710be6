import ./finder { Finder }
import ./notebook { Notebook }
import ./pages
import ./passage { Passage }
import ./separations { Separation }

fn knowing(forms: Str) -> Notebook {
  var notebook = Notebook()
  for form in forms.words() { notebook.set_standing(form, :known) }
  notebook
}

fn count(text: Str, notebook: Notebook) -> Tally {
  grouping = notebook.words.grouping
  Tally(pages.paginate(text), grouping, Finder(notebook.phrases, grouping))
}

fn look_at(text: Str, notebook: Notebook) -> Outlook {
  outlook(text, count(text, notebook), Glossary(notebook.words))
}

fn described(tips: [Tip]) -> List<Text> { tips.map(tip => "{tip.label} {tip.times}") }

test "a text is measured by its running words, and its tips are the commonest unknown ones" {
  seen = look_at("The dogs bark. The dog ran, and a cat saw the dog barking.", knowing("the cats"))
  expect seen.now == Share { known: 4, total: 13 } and seen.now.percent() == 30
  expect described(seen.tips) == ["dog 3", "bark 2", "ran 1", "and 1"]
  expect seen.with_tips == Share { known: 11, total: 13 }
}

test "a marked phrase counts against a text, though she knows all of its words" {
  var notebook = knowing("she give it up")
  text = "She gives it up. She gives."
  expect look_at(text, notebook).now.percent() == 100

  name = notebook.link(["give", "up"], 0)
  seen = look_at(text, notebook)
  expect seen.now == Share { known: 4, total: 6 } and seen.with_tips.percent() == 100
  expect described(seen.tips) == ["give up 1"]

  notebook.set_phrase_known(name, true)
  expect look_at(text, notebook).now.percent() == 100
}

test "a marked phrase is a tip in place of its words, and once she knows it neither is" {
  var notebook = Notebook()
  text = "Look after her. Look after him. Look after them."
  name = notebook.link(["look", "after"], 0)
  expect described(look_at(text, notebook).tips) == ["look after 3", "her 1", "him 1", "them 1"]

  // A word of the phrase still counts where it stands alone.
  expect described(look_at("{text} Look. Look.", notebook).tips)[..2] == ["look after 3", "look 2"]

  notebook.set_phrase_known(name, true)
  expect described(look_at(text, notebook).tips) == ["her 1", "him 1", "them 1"]
  expect described(look_at("{text} Look. Look.", notebook).tips)[0] == "look 2"
}

test "texts are ranked by their share, and then by how little is left to learn" {
  notebook = knowing("a")
  texts = ["a a b c", "b", "a a a b b b", "a a b"]
  expect ranked(texts.map(text => look_at(text, notebook))).map(text => text.text_id)
    == ["a a b", "a a a b b b", "a a b c", "b"]
}

test "tips add up over several texts" {
  notebook = knowing("the")
  usages = combined_usages(
    ["the cats the cats the rain", "rains rained cat rain"].map(text => count(text, notebook))
  )
  expect described(best_tips(usages, Glossary(notebook.words), 5)) == ["rain 4", "cat 3"]
}

expect [100, 95, 94, 85, 84, 65, 64].map(level)
  == [Level.easy, :easy, :within_reach, :within_reach, :stretch, :stretch, :hard]

// The rest of this file compares the library's figures with a plain count, which is written from
// README.md and shares no code with them.
table Form | word: Str {
  look     | "look"
  looked   | "look"
  up       | "up"
  after    | "after"
  cat      | "cat"
  cats     | "cat"
}

type Status = new | marked | known
type Clause = List<Form> where 1 <= it.size <= 12
type Story = List<Clause> where 1 <= it.size <= 20

// What she has said about each word and phrase.
data Learner {
  look: Status,
  up: Status,
  after: Status,
  cat: Status,
  look_up: Status,
  look_after: Status,
}

fn Learner.statuses(self) -> Map<Text, Status> {
  Map.of_pairs([
    ("look", @look),
    ("up", @up),
    ("after", @after),
    ("cat", @cat),
    ("look up", @look_up),
    ("look after", @look_after),
  ])
}

fn Learner.after_learning(self, names: [Text]) -> Learner {
  Learner {
    look: if names.has("look") { :known } else { @look },
    up: if names.has("up") { :known } else { @up },
    after: if names.has("after") { :known } else { @after },
    cat: if names.has("cat") { :known } else { @cat },
    look_up: if names.has("look up") { :known } else { @look_up },
    look_after: if names.has("look after") { :known } else { @look_after },
  }
}

fn Learner.notebook(self) -> Notebook {
  var notebook = Notebook()
  for name, status in @statuses() {
    if status == :new { continue }
    if name.has(' ') {
      pieces = notebook.link(name.words().list().map(form => Text(form)), 0)
      notebook.set_phrase_known(pieces, status == :known)
    } else {
      notebook.set_standing(name, if status == :known { :known } else { :marked })
    }
  }

  notebook
}

// One running word, the marked phrases that it's a piece of, and whether it's one of a known
// phrase.
data Place { word: Text, phrases: List<Text> = [], is_in_known_phrase: Bool = false }
data Count { places: List<Place> = [], times: Map<Text, Int> = Map() }

fn plain_count(story: [Clause], learner: Learner) -> Count {
  var all = Count {}
  for clause in story {
    var places = clause.map(form => Place { word: form.word })
    for (name, last, reach) in [("look up", Form.up, 3), ("look after", Form.after, 0)] {
      status = learner.statuses()[name]
      if status == :new { continue }
      for start, form in clause {
        if form.word != "look" { continue }
        gap = clause[start + 1..].find(last) else continue
        if gap > reach { continue }
        all.times.get_or_insert(name, 0) += 1
        for at in [start, start + 1 + gap] {
          if status == :known {
            places[at].is_in_known_phrase = true
          } else {
            places[at].phrases.push(name)
          }
        }
      }
    }

    for place in places {
      if place.phrases.is_empty() and not place.is_in_known_phrase {
        all.times.get_or_insert(place.word, 0) += 1
      }
    }

    all.places.append(places)
  }

  all.times.retain((name, _) => learner.statuses()[name] != :known)
  all
}

fn Count.share(self, learner: Learner) -> Share {
  known = @places.count(
    place => place.phrases.is_empty()
      and (place.is_in_known_phrase or learner.statuses()[place.word] == :known)
  )
  Share { known, total: @places.size }
}

fn written(story: [Clause]) -> Text {
  story.map(clause => clause.map(form => form.name).join(" ") + ".").join(" ")
}

fn name_of(tip: Tip) -> Text { Form.from_name(tip.label)?.word else tip.label }

test "a text's percentage and tips agree with a plain count" (story: Story, learner: Learner) {
  expected = plain_count(story, learner)
  seen = look_at(written(story), learner.notebook())
  expect seen.now == expected.share(learner)
  wiser = learner.after_learning(seen.tips.map(name_of))
  expect seen.with_tips == plain_count(story, wiser).share(wiser)
  expect seen.unknown_items == expected.times.size

  most = expected.times.values().sorted().reversed()
  expect seen.tips.map(tip => tip.times) == most[..min(most.size, 4)]
  expect seen.tips.all(tip => expected.times.get(name_of(tip)) == tip.times)
}

test "learning just a text's tips brings it to the share that they promised" (
  story: Story,
  learner: Learner,
  has_separated: Bool,
) {
  var notebook = learner.notebook()
  if has_separated { notebook.separate(Separation(["looked"])) }
  promised = look_at(written(story), notebook)
  for tip in promised.tips {
    match tip.item {
      :word(_) => _ = notebook.tick(tip.label)
      :phrase(pieces) => notebook.set_phrase_known(pieces, true)
    }
  }

  expect look_at(written(story), notebook).now == promised.with_tips
}

test "the tips for two texts agree with a plain count" (a: Story, b: Story, learner: Learner) {
  notebook = learner.notebook()
  usages = combined_usages([count(written(a), notebook), count(written(b), notebook)])
  tips = best_tips(usages, Glossary(notebook.words), 8)
  expected = plain_count(a + b, learner).times
  expect tips.size == expected.size and Map.of(tips, tip => (name_of(tip), tip.times)) == expected
}

test "finishing a page makes known the words that it promised" (
  story: [Clause; 3],
  learner: Learner,
) {
  var notebook = learner.notebook()
  page = pages.paginate(written(story))[0]
  statuses = learner.statuses()
  free = plain_count(story, learner).places.filter(place => place.phrases.is_empty())
  gained = Set.of(free.map(place => place.word).filter(word => statuses[word] == :new))

  finder = Finder(notebook.phrases, notebook.words.grouping)
  shown = Passage(page, notebook, Glossary(notebook.words), Map(), finder)
  expect shown.new_word_count() == gained.size

  _ = notebook.finish_page(pages.Place { text_id: "story", position: 0 }, page)
  for form in Form.all {
    expected = if gained.has(form.word) { Status.known } else { statuses[form.word] }
    expect notebook.words.standing(form.name).name == expected.name
  }
}
