import test_tabs { BrowserTab, css, open_tab, wait }
import ./helpers { FakeKeeper, link, paste, tap, write_meaning }
import ./keeping { Keeper }

with test_tabs, Keeper = FakeKeeper {}

fn after_one_page() -> BrowserTab {
  tab = open_tab("/")
  paste(tab, "One", "Dogs bark. A dog gives up. Zebras.")
  write_meaning(tab, 6, "cebras")
  link(tab, [4, 5], "rendirse")
  tab.click("Finish this page")
  tab.click("My words")
  tab
}

test "each word and phrase is listed once, with those that she's learning first" {
  tab = after_one_page()
  expect tab.texts(css("td .name")) == ["gives up", "zebras", "a", "bark", "dog"]
  expect tab.texts(css("td .badge")) == ["Learning", "Learning", "Known", "Known", "Known"]
  expect tab.texts(css("td small")) == ["dogs"]
}

test "she can search by a form or a meaning, and change what she finds" {
  tab = after_one_page()
  tab.type(css("input[type=search]"), "dogs")
  wait(1s)
  expect tab.texts(css("td .name")) == ["dog"]

  tab.type(css("input[type=search]"), "rendir")
  wait(1s)
  tab.click("gives up")
  tab.click("I know it")
  tab.click("Close")
  expect tab.texts(css("td .badge")) == ["Known"]
}

test "an empty list says how to fill it" {
  expect open_tab("/words")
    .is_visible("No words yet. Open a text, and tap a word that you don't know.")
}

test "a meaning can still be found after its mark is removed" {
  tab = after_one_page()
  tab.click("zebras")
  tab.click("Remove the mark")
  expect tab.texts(css("tbody tr:has(.standing-new) .meaning")) == ["cebras"]
}

test "on a phone, a long meaning doesn't cut another row's word in two" {
  set_time_limit(120s)
  meaning = "empinado, que sube mucho como el cerro de mi casa"
  tab = open_tab("/")
  tab.resize(360, 740)
  paste(tab, "One", "Although responsibility is steep.")
  for index in [0, 1, 3] { tap(tab, index) }
  tab.type("My meaning", meaning)

  for language in ["en", "es"] {
    tab.visit("/words?lang={language}")
    expect tab.texts(css("td .name")) == ["although", "responsibility", "steep"]
    one_line = tab.bounding_box(css("td .name", text: "steep")).height
    expect one_line < 30.0
      and tab.bounding_boxes(css("td .name")).all(box => box.height == one_line)

    table = tab.bounding_box(css("table"))
    written = tab.bounding_box(css("td .meaning", text: meaning))
    expect table.x <= written.x and written.x + written.width <= table.x + table.width <= 360.0
    expect not tab.overflows_horizontally(css(":has(> table)"))
    expect not tab.overflows_horizontally(css("html"))
  }
}
