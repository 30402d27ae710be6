// A phrase is asked in the sentence where she last linked it.
import test_tabs
import ./helpers { FakeKeeper, delete, join, link, link_again, open_copy, paste, save_copy, tap }
import ./keeping { Keeper }
import ./practice_helpers { FakeClock, first_question, in_lima, questions }
import ./today { PhoneClock }

with test_tabs, Keeper = FakeKeeper {}, PhoneClock = FakeClock {}

test "the sentence that she linked outlasts a reload and a copy, until its text is deleted" {
  tab = in_lima()
  paste(tab, "", "Put your coat on.")
  link(tab, [0, 3], "ponerse")
  paste(tab, "", "She put it on the table.")
  expect first_question(tab) == "Put your coat on."
  tab.reload()
  expect first_question(tab) == "Put your coat on."

  earlier = save_copy(tab)
  other = in_lima("other")
  open_copy(other, earlier)
  expect first_question(other) == "Put your coat on."

  paste(tab, "", "He put his hat on.")
  link_again(tab, [1, 4])
  expect first_question(tab) == "He put his hat on."
  open_copy(tab, earlier)
  expect first_question(tab) == "He put his hat on."
  delete(tab, "He put his hat on")
  expect first_question(tab) == "She put it on the table."
}

test "two phrases that a join gives the same words are each asked in their own sentence" {
  tab = in_lima()
  paste(tab, "", "Never give up. She gave up. They gave.")
  link(tab, [1, 2], "rendirse")
  link(tab, [4, 5], "se rindió")
  tap(tab, 7)
  join(tab, "give")
  expect questions(tab) == [("Never give up.", "rendirse"), ("She gave up.", "se rindió")]
}
