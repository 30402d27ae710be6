import json
import test_tabs { css, open_blank_tab, open_tab, wait }
import ./helpers {
  FakeKeeper, drawn, link, notes, old_copy, open_copy, paste, save_copy, tap, write_meaning,
}
import ./keeping { Keeper }

with test_tabs, Keeper = FakeKeeper {}

test "a copy takes her texts, words, phrases and progress to another phone" {
  tab = open_tab("/")
  paste(tab, "One", "Goats give up.")
  write_meaning(tab, 0, "cabras")
  link(tab, [1, 2], "rendirse")
  paste(tab, "Two", "Rain falls.")
  tab.click("Finish this page")
  file = save_copy(tab)

  other = open_tab("/", browser: "phone")
  paste(other, "Pasted here too", "Goats give up.")
  for _ in 0..2 { open_copy(other, file) }
  expect other.is_visible("The copy was added.")
  other.click("My texts")
  expect other.texts(css("#unread h3")) == ["Pasted here too"]
    and other.texts(css("#finished h3")) == ["Two"]
  expect other.texts(css(".totals b")) == ["2", "2"]
  other.click("Pasted here too")
  expect notes(other) == ["cabras", "rendirse"]
}

test "a copy brings back a meaning that she has erased, for a word or a phrase" {
  tab = open_tab("/")
  paste(tab, "One", "Goats give up.")
  address = tab.address()
  write_meaning(tab, 0, "cabras")
  link(tab, [1, 2], "rendirse")
  file = save_copy(tab)

  // A space that's left in the field can't be seen.
  left = each("", " ")
  for name in ["goats", "give up"] {
    tab.click(name)
    tab.type("My meaning", left)
    tab.click("Close")
  }

  open_copy(tab, file)
  tab.visit(address)
  expect notes(tab) == ["cabras", "rendirse"]
}

test "this device wins over a copy, which fills in only what's missing here" {
  tab = open_tab("/")
  paste(tab, "One", "Rain falls. Goats picked up. Sun, fox, park, parking. Run away. Of course.")
  address = tab.address()
  tap(tab, 0)
  tap(tab, 1)
  tab.click("I know it")
  write_meaning(tab, 2, "cabras")
  link(tab, [3, 4], "recoger")

  // The copy knows "rain", "goat" and "pick up", has "falls" marked, and has other meanings.
  open_copy(tab, old_copy.bytes)
  tab.visit(address)
  expect drawn(tab, "marked") == "Rain Goats Sun" and drawn(tab, "known") == "falls fox park"
  expect drawn(tab, "in-phrase") == "picked up Run away"
  expect notes(tab) == ["cabras", "recoger", "sol", "huir"]

  tab.click("My words")
  expect tab.texts(css("tbody tr:has(.standing-known) .name"))
    == ["falls", "fox", "of course", "park"]
  tab.click("My texts")
  expect tab.texts(css("#finished h3")) == ["Fox"]
}

// Before apostrophes were mended, this was read as 130 words, on two pages. With apostrophes it's
// 104, on one.
const backticks = "I don`t know it. I don‘t know it. ".repeat(13).trim_suffix(" ")

// A copy of it from then, with the first page finished.
fn copy_with_backticks() -> Text {
  json.fill(
    `{"notebook": {"finished": {"fbe22c0ed54a4476": [0]}}, "texts": {"fbe22c0ed54a4476": {"title": "Old", "body": ?}}}`,
    backticks,
  )
}

test "a text that was saved with backticks keeps its pages, through copies and a second paste" {
  tab = open_tab("/")
  open_copy(tab, copy_with_backticks().bytes)
  paste(tab, "Again", "{backticks}\n")
  expect tab.is_visible("Page 1 of 2") and tab.count(css(".passage .word")) == 120
  file = save_copy(tab)

  // The other phone has the same text from after the change, and neither takes the other's pages.
  other = open_tab("/", browser: "phone")
  paste(other, "New", backticks)
  open_copy(other, file)
  other.visit("/")
  expect other.texts(css("#started .facts")) == ["Many new words · 10 words · 1 page left"]
  expect other.texts(css("#unread .facts")) == ["Many new words · 104 words"]
  other.click("Old")
  expect other.is_visible("Page 2 of 2")
}

test "a copy is named by the phone's own date" {
  tab = open_blank_tab()
  tab.set_time_zone("America/Lima")
  tab.visit("/")

  // The clock starts at 09:00 UTC on 1 March, so this makes it 20:00 in Lima, and 2 March in UTC.
  wait(16h)
  paste(tab, "One", "Rain falls.")
  _ = save_copy(tab)
  expect "{Clock.now()}".starts_with("2027-03-02T01:00")
  expect tab.downloads().map(file => file.name) == ["words-i-know-2027-03-01.json"]
}

test "another file is refused" {
  tab = open_tab("/")
  open_copy(tab, `{"texts": {}}`.bytes)
  expect tab.is_visible("That file is not a copy from this page. Nothing was changed.")
}
