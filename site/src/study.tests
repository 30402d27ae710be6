// Presses the reader's buttons in any order, and compares the screen with a plain model of the
// rules in README.md. That checks what no proof does: that each button makes the right change.
import random
import test_tabs { BrowserTab, css, open_tab }
import ./helpers { FakeKeeper, drawn, notes, paste, tap }
import ./keeping { Keeper }

with test_tabs, Keeper = FakeKeeper {}

// "Up" is only ever inside the phrase "give up", and "give" also stands alone.
const text = "build builds building. give up. give. built."
const running: List<Text> = ["build", "builds", "building", "give", "up", "give", "built"]

table Form | index: Int {
  build    | 0
  builds   | 1
  building | 2
  give     | 5
  built    | 6
}

type Status = new | marked | known
type OnCard = look | know | learn | remove_mark | write | erase | separate | join
type Step = open(Form, OnCard) | change_phrase | finish | finish_and_undo | reload

// What she has put on one form. Forms with the same `group` are one word.
data Facts { group: Int, is_marked: Bool = false, is_known: Bool = false, meaning: Text = "" }

data Model {
  forms: Map<Text, Facts> = Map.of_pairs([
    ("build", Facts { group: 0 }),
    ("builds", Facts { group: 0 }),
    ("building", Facts { group: 0 }),
    ("give", Facts { group: 1 }),
    ("up", Facts { group: 2 }),
    ("built", Facts { group: 3 }),
  ]),
  separated: List<(Text, Text)> = [],
  is_phrase_known: Bool = false,
  is_finished: Bool = false,
}

fn Model.word(self, form: Str) -> List<Facts> {
  @forms.values().filter(facts => facts.group == @forms[form].group)
}

fn Model.are_one(self, a: Str, b: Str) -> Bool { @forms[a].group == @forms[b].group }

fn Model.status(self, form: Str) -> Status {
  if @word(form).any(facts => facts.is_marked) { return :marked }
  if @word(form).any(facts => facts.is_known) { :known } else { :new }
}

fn Model.meaning(self, form: Str) -> Text {
  @word(form).map(facts => facts.meaning).filter(it => it != "").sorted().join("; ")
}

fn Model.change_word(edit self, form: Str, change: fn(edit Facts)) {
  group = copy @forms[form].group
  for _, edit facts in @forms {
    if facts.group == group { change(edit facts) }
  }
}

fn Model.mark(edit self, form: Str) {
  @forms[form].is_marked = true
  @forms[form].is_known = false
}

fn Model.free_forms(self) -> List<Text> { running.filter(form => form != "up" or @is_phrase_known) }

fn Model.notes(self) -> List<Text> {
  var all = List<Text>()
  for at, form in running {
    if at == 3 and not @is_phrase_known { all.push("rendirse") }
    if @status(form) != :known and @meaning(form) != "" { all.push(@meaning(form)) }
  }

  all
}

// She never practices here, so every item is due.
fn Model.due_count(self) -> Int {
  asked = running.filter(form => @status(form) == :marked and @meaning(form) != "")
  Set.of(asked.map(form => @forms[form].group)).size + if @is_phrase_known { 0 } else { 1 }
}

// `number` is the step's, and makes each meaning and each new group different from the last.
fn use_card(tab: BrowserTab, edit model: Model, form: Str, choice: OnCard, number: Int) {
  if model.status(form) == :new { model.mark(form) }
  status = model.status(form)
  match choice {
    :know if status != :known => {
      tab.click("I know it")
      model.change_word(form, (edit facts) => facts.is_marked = false)
      model.forms[form].is_known = true
    }
    :learn if status != :marked => {
      tab.click("I'm learning it")
      model.mark(form)
    }
    :remove_mark if status == :marked => {
      tab.click("Remove the mark")
      model.change_word(form, (edit facts) => (facts.is_marked, facts.is_known) = (false, false))
    }
    :write | :erase => {
      meaning = if choice == :write { "meaning {number}" } else { "" }
      tab.type("My meaning", meaning)
      if choice == :write and (status == :marked or model.meaning(form) == "") { model.mark(form) }
      model.change_word(form, (edit facts) => facts.meaning = "")
      model.forms[form].meaning = meaning
    }
    :separate if model.word(form).size > 1 => {
      helpers.separate(tab)
      for other in running {
        if other != form and model.are_one(form, other) {
          model.separated.append([(form, other), (other, form)])
        }
      }

      model.forms[form].group = 4 + number
    }
    // Joining "give" would move the phrase, which this model doesn't look for.
    :join if form != "give" => {
      other = if form == "built" { "building" } else { "built" }
      if model.are_one(form, other)
          or model.separated.any(((a, b)) => model.are_one(a, form) and model.are_one(b, other)) {
        helpers.offer_join(tab, other)
        expect tab.count(css("#join .alert")) == 1
        tab.click("Cancel")
        return
      }

      helpers.join(tab, other)
      group = copy model.forms[form].group
      model.change_word(other, (edit facts) => facts.group = group)
    }
    else => {}
  }
}

fn finish(tab: BrowserTab, edit model: Model, is_undone: Bool) {
  has_new_words = model.free_forms().any(form => model.status(form) == :new)
  expect tab.is_visible("Finish this page") == (has_new_words or not model.is_finished)
  if model.is_finished and not has_new_words { return }

  tab.click("Finish this page")
  if is_undone {
    tab.click("Undo")
    return
  }

  model.is_finished = true
  for form in model.free_forms() {
    if model.status(form) != :marked { model.forms[form].is_known = true }
  }
}

fn change_phrase(tab: BrowserTab, edit model: Model) {
  if model.is_phrase_known and model.status("give") == :new { model.mark("give") }
  tap(tab, 3)
  tab.click(css(".segmented button:first-child"))
  tab.click(if model.is_phrase_known { "I'm learning it" } else { "I know it" })
  model.is_phrase_known = not model.is_phrase_known
}

// A page test is slow, so this takes a few fixed walks, each with every step in it.
fn walk(seed: Int) -> List<Step> {
  var steps: List<Step> = [:change_phrase, :finish, :finish_and_undo, :reload]
  var rng = random.new(seed)
  steps = steps + steps + steps
  for form in Form.all {
    for choice in OnCard.all { steps.push(:open(form, choice)) }
  }

  rng.shuffle(edit steps)
  steps
}

test "the reader agrees with a plain model, whatever she presses" {
  set_time_limit(240s)
  steps = walk(each(0..8))
  tab = open_tab("/")
  paste(tab, "One", text)
  helpers.link(tab, [3, 4], "rendirse")

  var model = Model {}
  for number, step in steps {
    match step {
      :open(form, choice) => {
        tap(tab, form.index)
        use_card(tab, edit model, form.name, choice, number)
      }
      :change_phrase => change_phrase(tab, edit model)
      :finish | :finish_and_undo => finish(tab, edit model, step == :finish_and_undo)
      :reload => tab.reload()
    }

    for status in Status.all {
      expect drawn(tab, status.name)
        == running.filter(form => model.status(form) == status).join(" ")
    }

    expect drawn(tab, "in-phrase") == if model.is_phrase_known { "" } else { "give up" }
    expect notes(tab) == model.notes()
    expect tab.texts(css(".due-count")) == ["{model.due_count()}"]
  }
}
