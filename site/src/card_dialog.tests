import test_tabs { BrowserTab, css, open_tab }
import ./helpers { FakeKeeper, paste, saved, tap }
import ./keeping { Keeper }

with test_tabs, Keeper = FakeKeeper {}

// She knows "build", and marks and explains the form at this place in another text.
fn after_writing(index: Int, meaning: Str, browser: Str) -> BrowserTab {
  tab = open_tab("/", browser: browser)
  paste(tab, "Read", "Build.")
  tab.click("Finish this page")
  paste(tab, "Next", "Build builds building.")
  tap(tab, index)
  tab.click("I'm learning it")
  tab.type("My meaning", meaning)
  tab
}

// A list has one row for all of a word's forms, so she can't choose one there.
test "a meaning that she writes or mends in any list is saved as if she had typed it in the text" {
  set_time_limit(240s)
  index = each(0..3)
  (screen, row) = each(("/words", "td .name"), ("/", ".tip"), ("/", ".tips button"))
  careful = after_writing(index, "right", "first")

  tab = after_writing(index, each("wrong", ""), "second")
  tab.visit(screen)
  tab.click(css(row))
  tab.type("My meaning", "")
  tab.type("My meaning", "right")
  expect saved(tab).contains("right") and saved(tab) == saved(careful)
}
