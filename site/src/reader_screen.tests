import test_tabs { css, open_tab }
import ./helpers { FakeKeeper, drawn, notes, open_copy, paste, save_copy, tap, write_meaning }
import ./keeping { Keeper }

with test_tabs, Keeper = FakeKeeper {}

test "a meaning shows on every form of its word, here and in other texts" {
  tab = open_tab("/")
  paste(tab, "One", "She carries it, and he carried a car.")
  tap(tab, 1)
  expect tab.is_focused("My meaning")
  tab.type("My meaning", "llevar")
  expect drawn(tab, "marked") == "carries carried" and notes(tab) == ["llevar", "llevar"]

  tab.reload()
  paste(tab, "Two", "Carrying water is hard.")
  expect drawn(tab, "marked") == "Carrying" and notes(tab) == ["llevar"]
  tab.click("Show my meanings")
  expect notes(tab) == []
}

test "hiding her meanings lasts on this phone, and doesn't travel in a copy" {
  tab = open_tab("/")
  paste(tab, "One", "The hill is steep.")
  address = tab.address()
  write_meaning(tab, 3, "empinado")
  tab.click("Close")
  tab.click("Show my meanings")
  tab.reload()
  expect notes(tab) == [] and drawn(tab, "marked") == "steep"
  paste(tab, "Two", "A steep road.")
  tap(tab, 1)
  expect notes(tab) == [] and drawn(tab, "marked") == "steep"
  expect tab.value("My meaning") == "empinado"

  other = open_tab("/", browser: "phone")
  open_copy(other, save_copy(tab))
  other.visit(address)
  expect notes(other) == ["empinado"]
}

test "finishing a page makes known the words that it said it would, and Undo takes them back" {
  tab = open_tab("/")
  paste(tab, "One", "The goat jumps. The goats jumped high.")
  tap(tab, 1)
  expect tab.is_visible("3 new words are not marked. They will count as known.")
  tab.click("Finish this page")
  expect drawn(tab, "known") == "The jumps The jumped high" and drawn(tab, "marked") == "goat goats"
  expect tab.has_text(css("main footer"), "You finished this text!")
  expect tab.has_text(css("main footer"), "You know 3 more words.")

  tab.click("Undo")
  expect drawn(tab, "known") == "" and tab.is_visible("Finish this page")
}

test "turning a page without finishing it makes nothing known" {
  tab = open_tab("/")
  paste(tab, "Long", "Go{" on".repeat(99)}. Go{" up".repeat(99)}.")
  tab.click("Next page")
  expect tab.is_visible("Page 2 of 2") and drawn(tab, "known") == ""

  tab.click("Finish this page")
  tab.click("Go to page 1")
  expect drawn(tab, "known") == "Go"
    and tab.is_visible("1 new word is not marked. It will count as known.")
}

test "she can say that she knows a word, change her mind, or remove a mark made by mistake" {
  tab = open_tab("/")
  paste(tab, "One", "Rain falls.")
  write_meaning(tab, 0, "lluvia")
  tab.click("I know it")
  expect drawn(tab, "known") == "Rain" and notes(tab) == []

  // Looking at a known word, or mending its meaning, leaves it known.
  tab.click("Close")
  write_meaning(tab, 0, "la lluvia")
  expect drawn(tab, "known") == "Rain"
  tab.click("I'm learning it")
  expect notes(tab) == ["la lluvia"]

  tap(tab, 1)
  expect tab.value("My meaning") == ""
  tab.click("Remove the mark")
  expect drawn(tab, "new") == "falls" and drawn(tab, "marked") == "Rain"
}

test "writing a first meaning for a known word marks it" {
  tab = open_tab("/")
  paste(tab, "One", "Rain falls.")
  tab.click("Finish this page")
  write_meaning(tab, 1, "cae")
  expect drawn(tab, "marked") == "falls" and not tab.is_visible("Undo")
}

test "the keys move among the words, and Enter goes to a card and back" {
  tab = open_tab("/")
  paste(tab, "One", "Rain falls down.")
  tab.focus("Rain")
  tab.press("right")
  tab.press("enter")
  tab.type("My meaning", "cae")
  tab.press("enter")
  expect tab.is_focused("falls") and notes(tab) == ["cae"] and not tab.is_visible("My meaning")
}

test "two tabs share one notebook" {
  first = open_tab("/")
  paste(first, "One", "Rain falls down.")
  second = open_tab(first.address())
  tap(second, 1)
  first.click("Finish this page")
  expect drawn(second, "known") == "Rain down" and drawn(first, "marked") == "falls"
}

test "undoing a finish keeps every mark, even one made since in another tab" {
  first = open_tab("/")
  paste(first, "One", "Parks.")
  first.click("Finish this page")
  paste(first, "Two", "Rain falls on the park.")
  tap(first, 4)
  first.click("I'm learning it")
  first.click("Finish this page")

  second = open_tab(first.address())
  tap(second, 0)
  second.click("I'm learning it")
  first.click("Undo")
  expect drawn(first, "marked") == "Rain park" and drawn(first, "new") == "falls on the"
}

test "a card and an Undo don't follow her to another page" {
  tab = open_tab("/")
  paste(tab, "Long", "Go{" on".repeat(119)}. Go up.")
  tap(tab, 100)
  tab.click("Next page")
  expect tab.count(css(".panel")) == 0
  tab.click("Finish this page")
  tab.click("Go to page 1")
  tab.click("Finish this page")
  expect tab.is_visible("Undo")
  tab.click("Next page")
  expect tab.is_visible("You finished this text!") and not tab.is_visible("Undo")
}

test "an address with no page at it says so" {
  tab = open_tab("/")
  tab.click("Try four short stories")
  for address in ["/read/market/0", "/read/market/9", "/read/gone/1", "/nowhere"] {
    tab.visit(address)
    expect tab.is_visible("That page isn't here.")
  }
}

test "her notes on mean, lower, lens and menu come back on their regular forms" {
  tab = open_tab("/")
  paste(tab, "One", "Mean lower lens menu.")
  for index, meaning in ["significar", "bajar", "lente", "carta"] {
    write_meaning(tab, index, meaning)
  }

  paste(tab, "Two", "Means lowered lenses menus.")
  expect notes(tab) == ["significar", "bajar", "lente", "carta"]
}

test "knowing “and” doesn't make the Andes known" {
  tab = open_tab("/")
  paste(tab, "One", "You and I.")
  tab.click("Finish this page")
  paste(tab, "Two", "Lima and the Andes.")
  expect drawn(tab, "known") == "and"
}

// People post words in such letters where a site has no bold type.
test "a word in styled letters is the same word, even with a capital" {
  tab = open_tab("/")
  paste(tab, "One", "Rain falls. 𝐑𝐚𝐢𝐧 𝗥𝗔𝗜𝗡𝗘𝗗.")
  write_meaning(tab, 0, "lluvia")
  expect notes(tab) == ["lluvia", "lluvia", "lluvia"]
  expect tab.is_visible("rain · rained")
}
