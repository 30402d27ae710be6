import test_tabs { css }
import ./helpers { FakeKeeper, link, tap }
import ./keeping { Keeper }
import ./practice_helpers { FakeClock, due_count, due_days, go_to, in_lima, set_clock, with_hill }
import ./today { PhoneClock }

with test_tabs, Keeper = FakeKeeper {}, PhoneClock = FakeClock {}

test "with nothing to practice, it says how to get something" {
  tab = in_lima()
  go_to(tab, "/practice")
  expect tab.is_visible("There is nothing to practice") and due_count(tab) == "0"
}

test "what's marked and has a meaning is due at once, and its card says so" {
  tab = with_hill()
  expect due_count(tab) == "3"
  expect due_days(tab, ["steep", "picked up", "aunt"]) == ["now", "now", ""]
  go_to(tab, "/practice")
  expect tab.is_visible("3 are due today")
}

const due_on_2_march = `{"words": {"marked": ["goat"]}, "meanings": {"by_form": {"goat": "cabra"}}, "schedule": {"all": [[{"word": "goat"}, {"successes": 1, "due": 20879}]]}}`

test "the day turns at the phone's own midnight, with no reload" {
  tab = in_lima()
  tab.store(:unsent, "notebook", due_on_2_march)
  go_to(tab, "/practice")
  expect tab.is_visible("Next practice: tomorrow")
  set_clock("2027-03-01", "23:59")
  expect due_count(tab) == "0"
  set_clock("2027-03-02", "00:00")
  expect due_count(tab) == "1"
}

test "a page that comes back into sight reads the date at once" {
  tab = in_lima()
  tab.store(:unsent, "notebook", due_on_2_march)
  tab.hide()
  PhoneClock.moment += 24h
  expect due_count(tab) == "0"
  tab.show()
  expect due_count(tab) == "1"
}

test "it says how many have no meaning, and leads her to just those" {
  tab = with_hill()
  link(tab, [9, 10], " ")
  tap(tab, 1)
  tab.click("I know it")
  go_to(tab, "/practice")
  expect tab.is_visible("2 are left out, because they have no meaning.")

  tab.click("Write their meanings")
  expect tab.texts(css("td .name")) == ["aunt", "the road"]
  for name in ["aunt", "the road"] {
    tab.click(name)
    tab.type("My meaning", "algo")
    tab.click("Close")
  }

  expect tab.is_visible("Everything that you are learning has a meaning.")
  tab.click("Show all my words")
  expect tab.count(css("td .name")) == 6
  go_to(tab, "/practice")
  expect tab.is_visible("5 are due today") and tab.count(css(".left-out")) == 0
}
