import test_tabs { css, open_tab }
import ./helpers { FakeKeeper, drawn, link, notes, paste, tap }
import ./keeping { Keeper }

with test_tabs, Keeper = FakeKeeper {}

test "pieces that are apart become one phrase, which comes back in other forms" {
  tab = open_tab("/")
  paste(tab, "One", "We pick the basket up. She picked up a hat. I pick. Up we go.")
  link(tab, [4, 1], "recoger")
  expect drawn(tab, "in-phrase") == "pick up picked up" and notes(tab) == ["recoger", "recoger"]
  expect drawn(tab, "tied") == "pick the basket up picked up"

  // The tap that began the phrase left no mark on its word.
  expect drawn(tab, "marked") == ""
  tap(tab, 7)
  expect tab.texts(css(".word[aria-pressed=true]")) == ["picked", "up"]
  expect tab.value("My meaning") == "recoger"
}

test "knowing both words of a phrase doesn't make it known, but saying so does" {
  tab = open_tab("/")
  paste(tab, "One", "They give up. They give. Look up.")
  link(tab, [1, 2], "rendirse")
  tab.click("Finish this page")
  expect drawn(tab, "new") == ""
    and drawn(tab, "in-phrase") == "give up"
    and notes(tab) == ["rendirse"]

  tap(tab, 2)
  tab.click("I know it")
  expect drawn(tab, "in-phrase") == "" and notes(tab) == []
  tab.click("I'm learning it")
  expect drawn(tab, "in-phrase") == "give up"
}

test "a word that's only in a marked phrase stays new, and can have a meaning of its own" {
  tab = open_tab("/")
  paste(tab, "One", "They give up.")
  link(tab, [1, 2], "rendirse")
  expect tab.is_visible("1 new word is not marked. It will count as known.")
  tab.click("Finish this page")
  expect drawn(tab, "known") == "They"

  tap(tab, 1)
  tab.click(css(".segmented button:last-child"))
  tab.type("My meaning", "dar")
  expect notes(tab) == ["rendirse", "dar"]
}

test "a word that she marked earlier keeps its mark when it's linked" {
  tab = open_tab("/")
  paste(tab, "One", "They give up.")
  tap(tab, 1)
  tab.click("Close")
  link(tab, [1, 2], "")
  expect drawn(tab, "marked") == "give"
  tab.click("Remove the phrase")
  expect drawn(tab, "in-phrase") == "" and drawn(tab, "marked") == "give"
}

test "linking takes back only the mark of the tap, and nothing that she has said since" {
  tab = open_tab("/")
  paste(tab, "One", "They give up. They give.")
  tap(tab, 1)
  said = each("a meaning", "known", "learning")
  if said == "a meaning" { tab.type("My meaning", "dar") } else { tab.click("I know it") }
  if said == "learning" { tab.click("I'm learning it") }

  tab.click("Link it with other words")
  tap(tab, 2)
  tab.click("Mark this phrase")
  expect drawn(tab, if said == "known" { "known" } else { "marked" }) == "give give"
}

test "linking needs two words of one sentence, and can be given up" {
  tab = open_tab("/")
  paste(tab, "One", "They give up. We go.")
  tap(tab, 1)
  tab.click("Link it with other words")
  expect tab.is_disabled("We") and not tab.is_visible("Finish this page")
  for index in [1, 2, 2] { tap(tab, index) }
  expect tab.is_disabled("Mark this phrase")

  tap(tab, 2)
  tab.click("Cancel")
  expect drawn(tab, "in-phrase") == "" and drawn(tab, "marked") == "give"
  tab.click("Link it with other words")
  tab.press("escape")
  expect not tab.is_disabled("We") and tab.is_visible("Finish this page")
}

test "she chooses whether a phrase can have words inside it" {
  tab = open_tab("/")
  paste(tab, "One", "Of course. The end of the course.")
  link(tab, [0, 1], "claro")
  expect drawn(tab, "in-phrase") == "Of course"
  tab.click("Other words can come between")
  expect drawn(tab, "in-phrase") == "Of course of course"
}

test "a phrase that has a meaning is removed only once she's sure" {
  tab = open_tab("/")
  paste(tab, "One", "They give up.")
  link(tab, [1, 2], "rendirse")
  tab.click("Remove the phrase")
  tab.click("Cancel")
  expect notes(tab) == ["rendirse"]
  tab.click("Remove the phrase")
  tab.click("Delete")
  expect notes(tab) == [] and tab.count(css(".panel")) == 0
}

test "a phrase of three pieces is found across the wide gap that she linked it over" {
  tab = open_tab("/")
  paste(tab, "One", "Take the long and rainy winter into account.")
  link(tab, [0, 6, 7], "tener en cuenta")
  expect drawn(tab, "in-phrase") == "Take into account"
  expect not tab.is_visible("Other words can come between")
}
