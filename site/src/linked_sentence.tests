// A phrase is asked in the sentence where she last linked it.
import random
import test_tabs { BrowserTab, css, open_tab }
import ./helpers {
  FakeKeeper, delete, drawn, go_to, join, link, link_again, old_hill, open_copy, paste, save_copy,
  tap,
}
import ./keeping { Keeper }
import ./practice_helpers {
  FakeClock, asked, due_count, first_question, in_lima, questions, remember_all, sentence,
  set_clock, start_round,
}
import ./today { PhoneClock }

with test_tabs, Keeper = FakeKeeper {}, PhoneClock = FakeClock {}

test "the sentence that she linked outlasts a reload and a copy, until its text is deleted" {
  tab = open_tab("/")
  paste(tab, "", "Put your coat on.")
  link(tab, [0, 3], "ponerse")
  paste(tab, "", "She put it on the table.")
  expect first_question(tab) == "Put your coat on."
  tab.reload()
  expect first_question(tab) == "Put your coat on."

  earlier = save_copy(tab)
  other = open_tab("/", browser: "other")
  open_copy(other, earlier)
  expect first_question(other) == "Put your coat on."

  paste(tab, "", "He put his hat on.")
  link_again(tab, [1, 4])
  expect first_question(tab) == "He put his hat on."
  open_copy(tab, earlier)
  expect first_question(tab) == "He put his hat on."
  delete(tab, "He put his hat on")
  expect first_question(tab) == "She put it on the table."
}

test "deleting a text forgets just its finished pages, and adding it again brings its sentence back" {
  tab = in_lima()
  paste(tab, "Coat", "Put your coat on.")
  link(tab, [0, 3], "ponerse")
  tab.click("Finish this page")
  paste(tab, "Table", "She put it on the table.")
  expect remember_all(tab) == ["Put on"]
  delete(tab, "Coat")
  expect due_count(tab) == "0"

  set_clock("2027-03-02")
  expect first_question(tab) == "She put it on the table."
  paste(tab, "Coat", "Put your coat on.")
  expect drawn(tab, "known") == "your coat"
  go_to(tab, "/")
  expect tab.texts(css("#unread h3")) == ["Coat", "Table"]
  expect first_question(tab) == "Put your coat on."
}

test "two phrases that a join gives the same words are each asked in their own sentence" {
  tab = open_tab("/")
  paste(tab, "", "Never give up. She gave up. They gave.")
  link(tab, [1, 2], "rendirse")
  link(tab, [4, 5], "se rindió")
  tap(tab, 7)
  join(tab, "give")
  expect questions(tab) == [("Never give up.", "rendirse"), ("She gave up.", "se rindió")]
}

test "a phrase that was saved with no place is asked where it's closest, whatever a copy says" {
  (tab, other) = (open_tab("/"), open_tab("/", browser: "other"))
  open_copy(tab, old_hill.bytes)
  paste(tab, "", "Rosa picks up a hat.")
  paste(other, "", "We picked it up.")
  link(other, [1, 3], "subir")
  open_copy(tab, save_copy(other))
  expect questions(tab).has(("Rosa picks up a hat.", "recoger"))
}

type Title = coat | table

fn body(title: Title) -> Text {
  match title {
    :coat => "Put your coat on. Then she puts a hat on, and put it on."
    :table =>
      "Go{" so".repeat(119)}. It rained. He put on (ponerse) boots. She put it on the table."
  }
}

// Each place where she can link the phrase, with its question and what's highlighted there.
table Spot | title: Title | page: Int | first: Int | last: Int | question: Str {
  coat     | :coat        | 1         | 0          | 3         | "Put your coat on. (Put on)"
  hat      | :coat        | 1         | 6          | 9         | "Then she puts a hat on, and put it on. (puts on)"
  it       | :coat        | 1         | 11         | 13        | "Then she puts a hat on, and put it on. (put on)"
  answered | :table       | 2         | 3          | 4         | ""
  table    | :table       | 2         | 8          | 10        | "She put it on the table. (put on)"
}

type Step = link(Spot) | delete(Title) | open_copy | reload

data Phone { tab: BrowserTab, titles: Set<Title> = Set(), linked: Spot? = none }

fn Phone.expected(self) -> Text {
  if @linked is some(spot) and @titles.has(spot.title) and spot != :answered {
    return spot.question
  }

  [Spot.it, :table].first_where(spot => @titles.has(spot.title))?.question else "put on (put on)"
}

fn Phone.take_step(edit self, step: Step, other: Phone) {
  match step {
    :link(spot) => {
      paste(@tab, spot.title.name, body(spot.title))
      @tab.visit("{@tab.address().trim_suffix("1")}{spot.page}")
      if @linked is none {
        link(@tab, [spot.first, spot.last], "ponerse")
      } else {
        link_again(@tab, [spot.first, spot.last])
      }

      @titles.add(spot.title)
      @linked = spot
    }
    :delete(title) => if @titles.has(title) {
      delete(@tab, title.name)
      @titles.swap_remove(title)
    }
    :open_copy => {
      open_copy(@tab, save_copy(other.tab))
      @titles.add_all(other.titles)
      if @linked is none { @linked = other.linked }
    }
    :reload => @tab.reload()
  }
}

// A page test is slow, so this takes a few fixed walks, in which each phone takes every step.
fn walk(seed: Int) -> List<(Int, Step)> {
  all = Spot.all.map(spot => Step.link(spot))
    + [:delete(:coat), :delete(:table), :open_copy, :open_copy, :reload]
  var steps = all.map(step => (0, step)) + all.map(step => (1, step)), rng = random.new(seed)
  rng.shuffle(edit steps)
  [(0, Step.link(:coat)), (1, :open_copy)] + steps
}

test "whatever she does on two phones, she's asked where she last linked it while she can be" {
  set_time_limit(240s)
  var phones = [
    Phone { tab: open_tab("/", browser: "first") },
    Phone { tab: open_tab("/", browser: "second") },
  ]
  for (number, step) in walk(each(0..3)) {
    other = copy phones[1 - number]
    edit phone = phones[number]
    phone.take_step(step, other)
    start_round(phone.tab)
    expect "{sentence(phone.tab)} ({asked(phone.tab)})" == phone.expected()
    phone.tab.click("Stop")
  }
}
