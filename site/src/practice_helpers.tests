// Steps that the tests of practice share. A file that uses them has to provide a FakeClock.
import test_tabs { BrowserTab, css, open_blank_tab, wait }
import time
import ./helpers { go_to, link, paste, tap, write_meaning }
import ./today { PhoneClock }

pub shared type FakeClock { pub moment: Moment = lima_time("2027-03-01", "12:00") }

pub FakeClock is PhoneClock {
  fn now(self) -> Moment { @moment }
}

with PhoneClock = FakeClock {}

fn lima_time(day: Str, hour: Str) -> Moment {
  time.parse("{day}T{hour}:00-05:00") else panic("not a time")
}

pub fn in_lima(browser: Str = "tab") -> BrowserTab {
  tab = open_blank_tab(browser)
  tab.set_time_zone("America/Lima")
  tab.visit("/")
  tab
}

// Sets the phone's date and time, and gives the page a moment to notice.
pub fn set_clock(day: Str, hour: Str = "12:00") {
  PhoneClock.moment = lima_time(day, hour)
  wait(11s)
}

pub fn with_hill(browser: Str = "tab") -> BrowserTab {
  tab = in_lima(browser)
  paste(
    tab,
    "The hill",
    "The hill is steep. She picked the basket up. The road is steep. Her aunt smiled.",
  )
  write_meaning(tab, 3, "empinado")
  write_meaning(tab, 7, "canasta")
  link(tab, [5, 8], "recoger")
  tap(tab, 14)
  tab.click("Close")
  tab
}

// The number in the menu.
pub fn due_count(tab: BrowserTab) -> Text { tab.texts(css("nav .due-count")).join("") }

// What the cards of these words or phrases say of their next practice.
pub fn due_days(tab: BrowserTab, names: [Str]) -> List<Text> {
  go_to(tab, "/words")
  var days = List<Text>()
  for name in names {
    tab.click(css("td .name", text: name))
    days.push(tab.texts(css(".due")).join("").trim_prefix("Next practice: "))
    tab.click("Close")
  }

  days
}

pub fn start_round(tab: BrowserTab) {
  go_to(tab, "/practice")
  tab.click(css(".choices button"))
}

// What's highlighted in the question.
pub fn asked(tab: BrowserTab) -> Text { tab.texts(css("#question mark")).join(" ") }

// The question's whole text.
pub fn sentence(tab: BrowserTab) -> Text { tab.texts(css("#question")).join("") }

// Starts a round, and stops it without an answer.
pub fn first_question(tab: BrowserTab) -> Text {
  start_round(tab)
  shown = sentence(tab)
  tab.click("Stop")
  shown
}

// Goes through a round, and returns each question with the meaning that she's told.
pub fn questions(tab: BrowserTab) -> List<(Text, Text)> {
  start_round(tab)
  var found = List<(Text, Text)>()
  while tab.count(css("#question")) == 1 {
    tab.click("Show my meaning")
    found.push((sentence(tab), tab.texts(css(".meaning")).join("")))
    tab.click("I remembered")
  }

  found.sorted()
}

// Presses this answer for the question that's showing, and returns what was asked.
pub fn answer(tab: BrowserTab, button: Str = "I remembered") -> Text {
  name = asked(tab)
  tab.click("Show my meaning")
  tab.click(button)
  name
}

// Starts a round and remembers all of it. Returns what was asked.
pub fn remember_all(tab: BrowserTab) -> List<Text> {
  start_round(tab)
  var names = List<Text>()
  while tab.count(css("#question")) == 1 { names.push(answer(tab)) }
  names
}
