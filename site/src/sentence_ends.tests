// Where a sentence ends, as she meets it in linking, in her phrases and in her questions.
import test_tabs { open_tab }
import ./helpers { FakeKeeper, drawn, link, notes, paste }
import ./keeping { Keeper }
import ./practice_helpers { FakeClock, questions, write_meaning }
import ./today { PhoneClock }

with test_tabs, Keeper = FakeKeeper {}, PhoneClock = FakeClock {}

test "she can link across an abbreviation, and is asked the whole sentence" {
  tab = open_tab("/")
  text = "They took the U.S. flag down."
  paste(tab, "", text)
  link(tab, [1, 6], "bajar")
  write_meaning(tab, 5, "bandera")
  expect questions(tab) == [(text, "bajar"), (text, "bandera")]
}

test "a phrase is found across an abbreviation, so finishing the page leaves its words new" {
  tab = open_tab("/")
  paste(tab, "", "Pick it up.")
  link(tab, [0, 2], "recoger")
  paste(tab, "", "Please pick Prof. Lee up. Pick J. K. Rowling up. Pick the 3.5 kg bag up.")
  expect notes(tab) == ["recoger", "recoger", "recoger"]
  tab.click("Finish this page")
  expect drawn(tab, "new") == "pick up Pick up Pick up"

  paste(tab, "", "You pick, as do I. Up we go.")
  expect drawn(tab, "in-phrase") == ""
}
