import test_tabs { css, open_tab }
import ./helpers { FakeKeeper, link, paste, tap, write_meaning }
import ./keeping { Keeper }
import ./practice_helpers { FakeClock, questions }
import ./today { PhoneClock }

with test_tabs, Keeper = FakeKeeper {}, PhoneClock = FakeClock {}

test "a card shows where its word or phrase comes back, and leads there" {
  tab = open_tab("/")
  paste(tab, "A", "One two three four five six seven picked eight nine ten or so and more words.")
  paste(tab, "B", "I pick. She picks it up!")
  paste(tab, "C", "Pick up.")
  tap(tab, 0)
  expect tab.texts(css("blockquote"))
    == ["… two three four five six seven picked eight nine ten or so and …", "I pick."]

  link(tab, [0, 1], "")
  expect tab.texts(css("blockquote b")) == ["picks", "up"]
  tab.click("B, page 1")
  expect tab.texts(css("h1")) == ["B"] and tab.count(css(".panel")) == 0
}

test "a card has three examples, one from a page, and none from the page that she's reading" {
  tab = open_tab("/")
  for at, title in ["A", "B", "C", "D", "E"] {
    paste(tab, title, "The dog ran {at + 2} miles. The dogs sat.")
  }

  tab.click("My texts")
  tab.click("B")
  tap(tab, 1)
  expect tab.texts(css("blockquote")) == [2, 4, 5].map(miles => "The dog ran {miles} miles.")
  tab.click("My words")
  tab.click("dog")
  expect tab.texts(css("blockquote")) == [2, 3, 4].map(miles => "The dog ran {miles} miles.")
}

test "a word's example may be where it's a piece of a phrase, though its question isn't" {
  tab = open_tab("/")
  paste(tab, "", "Put on your hat. Put it here.")
  link(tab, [0, 1], "ponerse")
  write_meaning(tab, 4, "poner")
  tab.click("My words")
  tab.click("put")
  expect tab.texts(css("blockquote")) == ["Put on your hat."]
  expect tab.texts(css("blockquote b")) == ["Put"]
  tab.click("Close")
  expect questions(tab) == [("Put it here.", "poner"), ("Put on your hat.", "ponerse")]
}
