// Follows the example in README.md, step by step.
import test_tabs { BrowserTab, css, open_tab }
import ./helpers { FakeKeeper, go_to, notes, tap }
import ./keeping { Keeper }
import ./practice_helpers { asked, sentence }

with test_tabs, Keeper = FakeKeeper {}

fn add(tab: BrowserTab, text: Str) {
  go_to(tab, "/add")
  tab.type("English text", text)
  tab.click("Save the text")
}

// She types without choosing the field.
fn write_and_enter(tab: BrowserTab, meaning: Str) {
  expect tab.is_focused("My meaning")
  tab.type("My meaning", meaning)
  tab.press("enter")
}

test "the example in README.md runs as it's shown" {
  tab = open_tab("/")
  add(tab, "The hill is steep. Rosa picks the basket up. She picked up two baskets.")
  tab.click("steep")
  write_and_enter(tab, "empinado")
  expect notes(tab) == ["empinado"]

  tab.click("picks")
  tab.click("Link it with other words")
  tap(tab, 8)
  tab.click("Mark this phrase")
  write_and_enter(tab, "recoger")
  expect tab.texts(css(".noted .word")) == ["steep", "picks", "picked"]
  expect notes(tab) == ["empinado", "recoger", "recoger"]

  tab.click("Finish this page")
  expect tab.has_text(css("main footer"), "You know 7 more words.")
  add(tab, "The road is steep.")
  expect notes(tab) == ["empinado"]
  tab.click("My texts")
  expect tab.texts(css("#unread :is(h2, .ring, h3, .tips button)"))
    == ["Read next", "50%", "The road is steep", "road", "steep"]

  go_to(tab, "/practice")
  tab.click("Start")
  expect sentence(tab) == "The hill is steep." and asked(tab) == "steep"
  tab.click("Show my meaning")
  expect tab.texts(css(".meaning")) == ["empinado"]
  tab.click("I remembered")
  expect sentence(tab) == "Rosa picks the basket up."
}
