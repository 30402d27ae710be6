// Rounds as she meets them.
import test_tabs { BrowserTab, css }
import ./helpers {
  FakeKeeper, delete, go_to, link, old_hill, open_copy, paste, save_copy, saved, separate, tap,
  write_meaning,
}
import ./keeping { Keeper }
import ./practice_helpers {
  FakeClock, answer, asked, due_count, due_days, in_lima, remember_all, sentence, set_clock,
  start_round, with_hill,
}
import ./today { PhoneClock }

with test_tabs, Keeper = FakeKeeper {}, PhoneClock = FakeClock {}

const hill_items: List<Str> = ["steep", "basket", "picked up"]

test "a round asks each item in a sentence, hides her meanings, and changes nothing that she knows" {
  tab = with_hill()
  go_to(tab, "/practice")
  expect tab.is_visible("3 are due today")
    and tab.is_visible("1 is left out, because it has no meaning.")
  tab.click("Start")
  expect [answer(tab), answer(tab)] == ["steep", "basket"]
  expect sentence(tab) == "She picked the basket up." and tab.texts(css("mark")) == ["picked", "up"]
  expect not tab.screen().contains("recoger") and not tab.screen().contains("canasta")
  expect tab.is_disabled("I remembered") and tab.is_disabled("Not yet")
  tab.click("Show my meaning")
  expect tab.screen().contains("recoger") and not tab.screen().contains("canasta")
  tab.click("I remembered")

  expect tab.texts(css(".overview:not(.left-out) > *"))
    == ["You remembered 3 of 3 the first time.", "Nothing is due today", "Next practice: tomorrow"]
  expect due_count(tab) == "0" and tab.count(css(".choices")) == 0
  go_to(tab, "/words")
  expect tab.texts(css("tr:has(.standing-marked) .name"))
    == ["aunt", "basket", "picked up", "steep"]
  go_to(tab, "/")
  expect tab.texts(css(".ring")) == ["0%"]
}

test "a word is asked apart from its phrase, and both are asked alone once the text is gone" {
  tab = in_lima()
  paste(tab, "Put", "Put the book on the table. Put on your hat. Put it here.")
  link(tab, [6, 7], "ponerse")
  write_meaning(tab, 10, "poner")
  start_round(tab)
  expect sentence(tab) == "Put on your hat." and answer(tab, "Not yet") == "Put on"
  expect sentence(tab) == "Put it here." and asked(tab) == "Put"

  set_clock("2027-03-02")
  delete(tab, "Put")
  expect due_count(tab) == "2"
  start_round(tab)
  expect sentence(tab) == "put on" and answer(tab) == "put on" and sentence(tab) == "put"
}

test "a question doesn't show a meaning that's a number" {
  (text, index, meaning, expected) = each(
    ("Lesson one: forty (40). She has forty sheep.", 2, "40", "She has forty sheep."),
    ("Lesson one: forty (40).", 2, "40", "forty"),
    ("Ten times forty is 400.", 2, "40", "Ten times forty is 400."),
    ("Say half (1/2). Take half now.", 1, "1/2", "Take half now."),
  )
  tab = in_lima()
  paste(tab, "", text)
  write_meaning(tab, index, meaning)
  start_round(tab)
  expect sentence(tab) == expected
  expect not tab.screen().replace("400", "").contains(meaning)
  for name in ["title", "aria-label", "aria-description", "alt"] {
    expect tab.count(css("main [{name}*='{meaning}']")) == 0
  }

  tab.click("Show my meaning")
  expect tab.texts(css(".meaning")) == [meaning]
}

test "not yet brings an item back until she remembers it, and the repeats don't count" {
  tab = with_hill()
  start_round(tab)
  answers = ["Not yet", "I remembered", "Not yet", "I remembered", "Not yet", "I remembered"]
  expect answers.map(button => answer(tab, button))
    == ["steep", "basket", "picked up", "steep", "picked up", "picked up"]
  expect tab.is_visible("You remembered 1 of 3 the first time.")

  set_clock("2027-03-02")
  expect due_count(tab) == "3" and remember_all(tab).size == 3
  expect due_days(tab, hill_items) == ["tomorrow", "March 5, 2027", "tomorrow"]
}

test "a repeat doesn't count even after midnight" {
  tab = with_hill()
  start_round(tab)
  for button in ["Not yet", "I remembered", "I remembered"] { _ = answer(tab, button) }
  set_clock("2027-03-02", "00:05")
  expect answer(tab) == "steep" and due_count(tab) == "3"
}

test "a round takes ten, and each answer is saved at once" {
  set_time_limit(120s)
  tab = in_lima()
  paste(tab, "Twelve", "One two three four five six seven eight nine ten eleven twelve.")
  for index in 0..12 { write_meaning(tab, index, "n{index}") }
  ten = "eight eleven five four nine One seven six ten three"
  expect remember_all(tab).join(" ") == ten and tab.is_visible("Another round")
  tab.reload()
  expect tab.is_visible("2 are due today")

  set_clock("2027-03-02")
  expect due_count(tab) == "12" and remember_all(tab).join(" ") == ten
  tab.click("Another round")
  expect [answer(tab), answer(tab)] == ["twelve", "two"]
  expect tab.is_visible("You remembered 2 of 2 the first time.")
    and not tab.is_visible("Another round")
}

test "a finished page doesn't count towards the order, as it doesn't for the tips" {
  tab = in_lima()
  paste(tab, "Read", "Zebras, zebras, zebras, goats.")
  write_meaning(tab, 0, "cebras")
  write_meaning(tab, 3, "cabras")
  start_round(tab)
  expect asked(tab) == "Zebras"
  tab.back()
  tab.click("Finish this page")
  expect remember_all(tab) == ["goats", "Zebras"]
}

// One item, which is a word or a phrase, with the name that My words has for it.
fn with_one(is_phrase: Bool) -> (BrowserTab, Text) {
  tab = in_lima()
  paste(tab, "One", "Goats give up.")
  if is_phrase { link(tab, [1, 2], "rendirse") } else { write_meaning(tab, 0, "cabras") }
  (tab, if is_phrase { "give up" } else { "goats" })
}

test "from the third success on she's offered to know it, and Undo brings its progress back" {
  set_time_limit(120s)
  (tab, name) = with_one(each(false, true))
  for (day, due, is_offered) in [
    ("2027-03-01", "tomorrow", false),
    ("2027-03-02", "March 5, 2027", false),
    ("2027-03-05", "March 12, 2027", true),
    ("2027-03-15", "March 29, 2027", true),
    ("2027-03-29", "April 28, 2027", true),
  ] {
    set_clock(day)
    expect remember_all(tab).size == 1 and tab.is_visible("I know it") == is_offered
    if is_offered { tab.click("Keep practicing") }
    expect tab.is_visible("You remembered 1 of 1 the first time.")
    expect due_days(tab, [name]) == [due] and tab.texts(css("td .badge")) == ["Learning"]
  }

  set_clock("2027-04-28")
  _ = remember_all(tab)
  expect tab.is_visible("You remembered it 6 times in a row. Do you know it now?")
  tab.click("I know it")
  expect tab.is_visible("There is nothing to practice")
  go_to(tab, "/words")
  expect tab.texts(css("td .badge")) == ["Known"]
  tab.click("Undo")
  expect tab.texts(css("td .badge")) == ["Learning"] and due_days(tab, [name]) == ["May 28, 2027"]
}

test "undoing a tip's tick brings its progress back too" {
  (tab, name) = with_one(each(false, true))
  _ = remember_all(tab)
  go_to(tab, "/")
  tab.click("I know “{name}”")
  tab.click("Undo")
  expect due_days(tab, [name]) == ["tomorrow"]
}

test "an item that's open in two tabs is answered once, and is due by the phone's own date" {
  set_clock("2027-03-01", "18:00")
  (first, name) = with_one(false)
  second = in_lima()
  for tab in [first, second] {
    start_round(tab)
    tab.click("Show my meaning")
  }

  first.click("I remembered")
  expect second.is_visible("Nothing is due today") and not second.is_visible("I remembered")
  expect saved(first).contains(`"successes":1,`) and due_days(first, [name]) == ["tomorrow"]

  // It's 2 March in UTC by now.
  set_clock("2027-03-01", "20:00")
  expect due_count(second) == "0"
  if each(true, false) { set_clock("2027-03-02", "00:05") } else { set_clock("2020-01-01") }
  expect second.is_visible("1 is due today") and not second.screen().contains("cabras")
  expect remember_all(second) == ["Goats"] and saved(first).contains(`"successes":2,`)
}

test "a tab that missed the other's answer can't move the item again" {
  (tab, _) = with_one(false)
  fresh = saved(tab)
  _ = remember_all(tab)
  answered = saved(tab)
  tab.store(:unsent, "notebook", fresh)
  start_round(tab)
  tab.store(:unsent, "notebook", answered, is_heard: false)
  _ = answer(tab, each("I remembered", "Not yet"))
  expect saved(tab) == answered and tab.is_visible("Nothing is due today")
}

test "what stops being marked leaves the round, and the next meaning stays hidden" {
  tab = with_hill()
  start_round(tab)
  expect answer(tab, "Not yet") == "steep"
  tab.click("Show my meaning")

  other = in_lima()
  go_to(other, "/words")
  for name in ["basket", "steep"] {
    other.click(name)
    other.click("I know it")
    other.click("Close")
  }

  expect asked(tab) == "picked up" and not tab.screen().contains("recoger")
  _ = answer(tab)
  expect tab.is_visible("You remembered 1 of 2 the first time.")
}

test "progress follows the meaning through retyping and a separation, but not through knowing it" {
  tab = in_lima()
  paste(tab, "Build", "We build a building.")
  text = tab.address()
  write_meaning(tab, 3, "edificio")
  for day in ["2027-03-01", "2027-03-02"] {
    set_clock(day)
    expect remember_all(tab).size == 1
  }

  set_clock("2027-03-03")
  tab.visit(text)
  write_meaning(tab, 3, "")
  tab.type("My meaning", "casa grande")
  separate(tab)
  expect tab.is_visible("Next practice: March 5, 2027")
  write_meaning(tab, 1, "construir")
  expect tab.is_visible("Next practice: now")

  tap(tab, 3)
  tab.click("I know it")
  tab.click("I'm learning it")
  expect tab.is_visible("Next practice: now") and remember_all(tab) == ["build", "building"]
  expect due_days(tab, ["building"]) == ["tomorrow"]
}

test "a copy brings progress just for what has none here, and an older copy brings none" {
  set_time_limit(120s)
  (first, second) = (with_hill("first"), with_hill("second"))
  for day in ["2027-03-01", "2027-03-02"] {
    set_clock(day)
    expect remember_all(first).size == 3
  }

  file = save_copy(first)
  start_round(second)
  expect answer(second, "Not yet") == "steep"
  second.click("Stop")
  expect second.is_visible("2 are due today")

  open_copy(second, file)
  expect due_days(second, hill_items) == ["tomorrow", "March 5, 2027", "March 5, 2027"]
  once = saved(second)
  open_copy(second, file)
  expect saved(second) == once

  third = in_lima("third")
  open_copy(third, old_hill.bytes)
  expect due_count(third) == "3" and due_days(third, hill_items) == ["now", "now", "now"]
}
