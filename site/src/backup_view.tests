import test_tabs { BrowserTab, css, open_tab }
import ./helpers { link, notes, paste, tap }

with test_tabs

fn open_copy(tab: BrowserTab, bytes: [u8]) {
  tab.visit("/words")
  tab.add_file("copy.json", "application/json", bytes)
  tab.type(css("input[type=file]"), "copy.json")
}

test "a copy takes her texts, words, phrases and progress to another phone" {
  tab = open_tab("/")
  paste(tab, "One", "Goats give up.")
  tap(tab, 0)
  tab.type("My meaning", "cabras")
  link(tab, [1, 2], "rendirse")
  paste(tab, "Two", "Rain falls.")
  tab.click("Finish this page")
  tab.click("My words")
  tab.click("Save a copy")

  other = open_tab("/", browser: "phone")
  paste(other, "Pasted here too", "Goats give up.")
  for _ in 0..2 { open_copy(other, tab.downloads()[0].body) }
  expect other.is_visible("The copy was added.")
  other.click("My texts")
  expect other.texts(css("#unread h3")) == ["Pasted here too"]
    and other.texts(css("#finished h3")) == ["Two"]
  expect other.texts(css(".totals b")) == ["2", "2"]
  other.click("Pasted here too")
  expect notes(other) == ["cabras", "rendirse"]
}

test "another file is refused" {
  tab = open_tab("/")
  open_copy(tab, `{"texts": {}}`.bytes)
  expect tab.is_visible("That file is not a copy from this page. Nothing was changed.")
}
