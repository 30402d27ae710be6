// Takes any steps on two phones, and compares what there is to practice with a plain model of the
// rules in README.md. The model keeps progress on every form of a word. It asks the notebook about
// marks, meanings and grouping, which study.tests compares with a model of their own.
import ./forms
import ./grouping { Join }
import ./notebook { Notebook }
import ./pages { Place }
import ./progress { Answer }
import ./words { Standing, Words }
import ./separations { Separation }

// The last is the phrase, which the two phones link in different forms.
type Name = build | builds | building | built | phrase
type Phone = first | second

type Step =
  | write(Name)
  | erase(Name)
  | choose(Name, Standing)
  | know_and_undo(Name)
  | answer(Name, Answer)
  | separate(Name)
  | separate_with_no_sides(Name)
  | join(Name, Name)
  | open_copy
  | finish_page

data Device {
  notebook: Notebook = Notebook(),
  pieces: List<Text>,
  model: Map<Name, Progress> = Map(),
}

fn Device.subject(self, name: Name) -> Subject {
  if name == :phrase { :phrase(@pieces) } else { :word(name.name) }
}

fn Device.same(self, name: Name) -> List<Name> {
  Name.all.filter(other => @notebook.words.grouping.are_grouped(name.name, other.name))
}

fn Device.is_marked(self, name: Name) -> Bool {
  if name != :phrase { return @notebook.words.standing(name.name) == :marked }

  @notebook.phrases.all.get(@pieces) is some(phrase) and not phrase.is_known
}

fn Device.has_meaning(self, name: Name) -> Bool {
  if name == :phrase { return @notebook.phrases.meaning(@pieces) != "" }

  @same(name).any(form => @notebook.meanings.by_form.has(form.name))
}

fn Device.is_due(self, name: Name, today: Int) -> Bool {
  @is_marked(name)
    and @has_meaning(name)
    and not (@model.get(name) is some(made) and today < made.due <= today + 30)
}

// The form of this word that its progress follows in a separation, which is the one with the
// meaning. With none or several, the tickets leave it open, and the form that it's saved under
// comes first.
fn Device.holder(self, name: Name) -> Text {
  group = @same(name).map(form => Text(form.name))
  saved =
    group.first_where(form => @notebook.schedule.all.has(:word(form))) else panic("it has progress")
  explained = @notebook.meanings.by_form.keys().filter(form => group.has(form))
  if explained.is_empty() or explained.has(saved) { saved } else { explained[0] }
}

// The progress that's left once forms are grouped as they are in `later`.
fn Device.divided(self, later: Words) -> Map<Name, List<Progress>> {
  var left = Map<Name, List<Progress>>()
  for name, made in @model {
    holder = if name == :phrase { Text(name.name) } else { @holder(name) }
    for heir in Name.all {
      if later.grouping.are_grouped(heir.name, holder) { left.get_or_insert(heir, []).push(made) }
    }
  }

  left
}

// Gives each word the soonest of its forms' progress, or in a tie the shortest run.
fn Device.settle(edit self, found: Map<Name, List<Progress>>, today: Int) {
  @model = Map()
  for name in Name.all {
    all = @same(name).flat_map(form => found.get(form) else [])
    best = all.map(made => urgency(made, today)).min() else continue

    // Two that are due on lost dates may tie in both.
    tied = all.filter(made => urgency(made, today) == best)
    @model[name] =
      tied.first_where(made => made == @notebook.progress_of(@subject(name))) else tied[0]
  }
}

fn urgency(made: Progress, today: Int) -> (Int, Int) {
  (if made.due > today + 30 { today } else { made.due }, made.successes)
}

// Opening a copy again changes nothing, except maybe which form a word's progress is saved under.
fn expect_no_more(once: Notebook, opened: Notebook, today: DayNumber) {
  var twice = copy once
  twice.open_copy(opened, today)
  expect twice.words == once.words
    and twice.meanings == once.meanings
    and twice.phrases == once.phrases
  expect twice.schedule.by_item(once.words.grouping) == once.schedule.by_item(once.words.grouping)
}

fn Device.take_step(edit self, step: Step, today: DayNumber, other: Device) {
  before = copy self
  match step {
    :write(:phrase) => @notebook.write_phrase_meaning(@pieces, "algo")
    :write(name) => @notebook.write_meaning(name.name, "algo")
    :erase(:phrase) => @notebook.write_phrase_meaning(@pieces, "")
    :erase(name) => @notebook.write_meaning(name.name, "")
    :choose(:phrase, :new) => @notebook.remove_phrase(@pieces)
    :choose(:phrase, :known) => @notebook.set_phrase_known(@pieces, true)
    :choose(:phrase, :marked) => @pieces = @notebook.link(@pieces, 0)
    :choose(name, standing) => @notebook.set_standing(name.name, standing)
    :know_and_undo(:phrase) => if @is_marked(:phrase) {
      dropped = @notebook.set_phrase_known(@pieces, true)
      @notebook.undo_phrase_tick(@pieces, dropped)
    }
    :know_and_undo(name) => @notebook.undo_tick(@notebook.tick(name.name))
    :answer(name, given) => {
      expect (@notebook.answer(@subject(name), given, today) is not none)
        == before.is_due(name, today)
      if not before.is_due(name, today) { return }

      successes = if given == :remembered { (@model.get(name)?.successes else 0) + 1 } else { 0 }
      due = today + [1, 1, 3, 7, 14, 30][min(successes, 5)]
      for form in @same(name) { @model[form] = Progress { successes, due } }
    }
    :join(:phrase, _) | :join(_, :phrase) => {}
    :join(name, to) => {
      _ = @notebook.join(Join { form: name.name, other: to.name }, today)
      @settle(before.divided(before.notebook.words), today)
    }
    :separate(name) => {
      @notebook.separate(
        forms.separation(@same(name).map(it => Text(it.name)), Set.of([name.name]))
      )
      @settle(before.divided(@notebook.words), today)
    }
    :separate_with_no_sides(name) => {
      @notebook.separate(Separation([name.name]))
      @settle(before.divided(@notebook.words), today)
    }
    :open_copy => {
      @notebook.open_copy(other.notebook, today)
      expect_no_more(@notebook, other.notebook, today)
      @pieces = @notebook.phrases.all.keys().first() else @pieces

      var unjoined = copy before.notebook.words
      unjoined.merge_all_but_joins(other.notebook.words)
      var found = before.divided(unjoined)
        .filter((name, _) => name == :phrase or unjoined.is_marked(name.name))
      for name, made in other.divided(unjoined) { _ = found.get_or_insert(name, made) }
      @settle(found, today)
    }
    :finish_page => _ = @notebook.finish_page(
      Place { text_id: "text", position: 0 },
      pages.paginate("Build, pick up.")[0],
    )
  }

  @model = @model.filter((name, _) => @is_marked(name))
}

// Both phones have practiced two words and the phrase, so that most steps have progress to get
// wrong.
fn begun(form: Name, pieces: List<Text>, today: DayNumber) -> Device {
  var device = Device { pieces }
  for step in [
    Step.write(form),
    :choose(:phrase, :marked),
    :write(:phrase),
    :answer(form, :remembered),
    :answer(:phrase, :remembered),
    :write(:built),
    :answer(:built, :not_yet),
  ] {
    device.take_step(step, today, Device { pieces })
  }

  device
}

// The date may go back, as well as forward.
type Day = Int where 0 <= it <= 70

test "what there is to practice agrees with a plain model" (steps: List<(Phone, Step, Day)>) {
  var devices = [begun(:building, ["pick", "up"], 0), begun(:build, ["picked", "up"], 1)]
  for (phone, step, today) in steps {
    other = copy devices[1 - Int(phone)]
    edit device = devices[Int(phone)]
    device.take_step(step, today, other)

    notebook = device.notebook
    grouping = notebook.words.grouping
    all = list(
      Glossary(notebook.words),
      notebook.meanings.by_word(grouping),
      notebook.phrases,
      notebook.schedule.by_item(grouping),
    )
    for name in Name.all {
      listed = all.get(device.subject(name).item(grouping))
      expect notebook.progress_of(device.subject(name)) == device.model.get(name)
      expect (listed is not none) == (device.is_marked(name) and device.has_meaning(name))
      expect (listed is some(exercise) and exercise.is_due(today)) == device.is_due(name, today)
    }
  }
}
