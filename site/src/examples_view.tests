import test_tabs { css, open_tab }
import ./helpers { FakeKeeper, link, paste, tap }
import ./keeping { Keeper }

with test_tabs, Keeper = FakeKeeper {}

test "a card shows where its word or phrase comes back, and leads there" {
  tab = open_tab("/")
  paste(tab, "A", "One two three four five six seven picked eight nine ten or so and more words.")
  paste(tab, "B", "I pick. She picks it up!")
  paste(tab, "C", "Pick up.")
  tap(tab, 0)
  expect tab.texts(css("blockquote"))
    == ["… two three four five six seven picked eight nine ten or so and …", "I pick."]

  link(tab, [0, 1], "")
  expect tab.texts(css("blockquote b")) == ["picks", "up"]
  tab.click("B, page 1")
  expect tab.texts(css("h1")) == ["B"] and tab.count(css(".panel")) == 0
}
