import test_tabs { css, open_tab }
import ./helpers { FakeKeeper, delete, drawn, link, notes, paste, separate, tap, write_meaning }
import ./keeping { Keeper }

with test_tabs, Keeper = FakeKeeper {}

test "a separated form keeps its own meaning, in every later text too" {
  tab = open_tab("/")
  paste(tab, "One", "He builds a building. We build.")
  write_meaning(tab, 3, "edificio")
  expect tab.is_visible("build · builds · building") and notes(tab).size == 3

  separate(tab)
  expect drawn(tab, "marked") == "building" and notes(tab) == ["edificio"]
  expect not tab.is_visible("Not the same word?")

  tab.click("Finish this page")
  tab.reload()
  paste(tab, "Two", "Buildings: build a building.")
  expect drawn(tab, "marked") == "Buildings building" and drawn(tab, "known") == "build a"
}

test "a meaning that replaces another stays with the form that she typed it on" {
  tab = open_tab("/")
  paste(tab, "One", "We build a building.")
  write_meaning(tab, 1, "construir")
  tap(tab, 3)

  // It makes no difference whether she erases the old one first, or types over it.
  if each(false, true) { tab.type("My meaning", "") }
  tab.type("My meaning", "edificio")
  separate(tab)
  expect tab.value("My meaning") == "edificio" and notes(tab) == ["edificio"]
  expect drawn(tab, "marked") == "build building"
}

test "a form that she never read isn't known once it's separated" {
  tab = open_tab("/")
  paste(tab, "One", "A park.")
  tab.click("Finish this page")
  paste(tab, "Two", "No parking.")
  expect drawn(tab, "known") == "parking"
  tap(tab, 1)
  separate(tab)
  expect drawn(tab, "new") == "No parking"
}

test "a phrase isn't found through a form that was separated" {
  tab = open_tab("/")
  paste(tab, "One", "Build up. The building up there. Building.")
  link(tab, [0, 1], "acumular")
  expect drawn(tab, "in-phrase") == "Build up building up"
  tap(tab, 6)
  separate(tab)
  expect drawn(tab, "in-phrase") == "Build up"
}

test "a form can be separated after the only text that had it is deleted" {
  tab = open_tab("/")
  paste(tab, "One", "A park.")
  tab.click("Finish this page")
  delete(tab, "One")
  paste(tab, "Two", "No parking.")
  tap(tab, 1)
  expect tab.is_visible("park · parking")
  separate(tab)
  expect drawn(tab, "new") == "No parking"
}

test "separating needs forms on both sides, and a yes" {
  tab = open_tab("/")
  paste(tab, "One", "Park parking.")
  tap(tab, 1)
  tab.click("Not the same word?")
  tab.click(css("fieldset label", text: "park"))
  expect tab.is_disabled("Separate")
  tab.click(css("fieldset label", text: "parking"))
  tab.click("Separate")
  expect tab.is_visible("Separate “park” from “parking”?")
  tab.click(css("dialog button", text: "Cancel"))
  expect drawn(tab, "marked") == "Park parking"
}

test "mending a meaning in My words leaves it with the form that she wrote it on" {
  tab = open_tab("/")
  paste(tab, "Read", "We build.")
  tab.click("Finish this page")
  paste(tab, "Next", "We build a building.")
  address = tab.address()
  write_meaning(tab, 3, "edifico")
  tab.click("My words")
  tab.click("build")
  tab.type("My meaning", "edificio")

  tab.visit(address)
  tap(tab, 3)
  separate(tab)
  expect tab.value("My meaning") == "edificio"
  expect drawn(tab, "marked") == "building" and drawn(tab, "known") == "We build"
}

test "a phrase's piece can be separated after the only text that had it is deleted" {
  tab = open_tab("/")
  paste(tab, "One", "A parking lot.")
  link(tab, [1, 2], "estacionamiento")
  delete(tab, "One")
  paste(tab, "Two", "Parks, lots of parks.")
  expect notes(tab) == ["estacionamiento"]

  tap(tab, 3)
  expect tab.is_visible("parks · parking")
  separate(tab)
  expect notes(tab) == []
}

type Trace = mark | known | meaning | first_piece | last_piece | known_piece

test "whatever her notebook has on a form, she can separate it with no text that has it" {
  tab = open_tab("/")
  paste(tab, "One", "Free parking lot.")
  left = each(Trace.all)
  match left {
    :mark | :known | :meaning => tap(tab, 1)
    :first_piece | :known_piece => link(tab, [1, 2], "")
    :last_piece => link(tab, [0, 1], "")
  }

  if left is :known | :known_piece { tab.click("I know it") }
  if left == :meaning {
    tab.type("My meaning", "estacionamiento")
    tab.click("Remove the mark")
  }

  delete(tab, "One")
  paste(tab, "Two", "A park.")
  tap(tab, 1)
  expect tab.is_visible("park · parking") and tab.is_visible("Not the same word?")
}
