import test_tabs { BrowserTab, css, wait }
import ./helpers { FakeKeeper, go_to, link, paste, tap, write_meaning }
import ./keeping { Keeper }
import ./practice_helpers {
  FakeClock, asked, due_count, due_days, in_lima, remember_all, set_clock, with_hill,
}
import ./today { PhoneClock }

with test_tabs, Keeper = FakeKeeper {}, PhoneClock = FakeClock {}

test "with nothing to practice, it says how to get something" {
  tab = in_lima()
  go_to(tab, "/practice")
  expect tab.is_visible("There is nothing to practice") and due_count(tab) == "0"
}

test "what's marked and has a meaning is due at once, and its card says so" {
  tab = with_hill()
  expect due_count(tab) == "3"
  expect due_days(tab, ["steep", "picked up", "aunt"]) == ["now", "now", ""]
  go_to(tab, "/practice")
  expect tab.is_visible("3 are due today")
}

const due_on_2_march = `{"words": {"marked": ["goat"]}, "meanings": {"by_form": {"goat": "cabra"}}, "schedule": {"all": [[{"word": "goat"}, {"successes": 1, "due": 20879}]]}}`

test "the day turns at the phone's own midnight, with no reload" {
  tab = in_lima()
  tab.store(:unsent, "notebook", due_on_2_march)
  go_to(tab, "/practice")
  expect tab.is_visible("Next practice: tomorrow")
  set_clock("2027-03-01", "23:59")
  expect due_count(tab) == "0"
  set_clock("2027-03-02", "00:00")
  expect due_count(tab) == "1"
}

test "a page that comes back into sight reads the date at once" {
  tab = in_lima()
  tab.store(:unsent, "notebook", due_on_2_march)
  tab.hide()
  PhoneClock.moment += 24h
  expect due_count(tab) == "0"
  tab.show()
  expect due_count(tab) == "1"
}

test "it says how many have no meaning, and leads her to just those" {
  tab = with_hill()
  link(tab, [9, 10], " ")
  tap(tab, 1)
  tab.click("I know it")
  go_to(tab, "/practice")
  expect tab.is_visible("2 are left out, because they have no meaning.")

  tab.click("Write their meanings")
  expect tab.texts(css("td .name")) == ["aunt", "the road"]
  for name in ["aunt", "the road"] {
    tab.click(name)
    tab.type("My meaning", "algo")
    tab.click("Close")
  }

  expect tab.is_visible("Everything that you are learning has a meaning.")
  tab.click("Show all my words")
  expect tab.count(css("td .name")) == 6
  go_to(tab, "/practice")
  expect tab.is_visible("5 are due today") and tab.count(css(".left-out")) == 0
}

// The next success with each of the hill's items is her third.
fn with_hill_twice_remembered() -> BrowserTab {
  tab = with_hill()
  for day in ["2027-03-01", "2027-03-02"] {
    set_clock(day)
    _ = remember_all(tab)
  }

  set_clock("2027-03-05")
  tab
}

fn press(tab: BrowserTab, keys: Str) {
  for key in keys.split(' ') { tab.press(key) }
}

test "a round can be done by keyboard, and a key that's held down shows no meaning" {
  set_time_limit(120s)
  tab = with_hill_twice_remembered()
  tab.reload()
  press(tab, "tab tab enter")
  expect asked(tab) == "steep" and tab.is_focused("Show my meaning")
  press(tab, "enter tab enter")
  expect tab.is_focused("Keep practicing")

  tab.key_down("enter")
  for _ in 0..3 { tab.key_repeat("enter") }
  tab.key_up("enter")
  expect asked(tab) == "basket" and not tab.screen().contains("canasta")

  // That's "I know it" and Undo for "basket", and then "Not yet" and a repeat for "picked up".
  press(tab, "enter tab enter tab enter f8 enter")
  press(tab, "enter tab tab enter enter tab enter")
  expect tab.is_visible("You remembered 2 of 3 the first time.")
  expect due_days(tab, ["steep", "basket", "picked up"])
    == ["March 12, 2027", "March 12, 2027", "tomorrow"]
}

test "on a phone the buttons are under her thumb, and a double tap decides nothing for her" {
  set_time_limit(120s)
  tab = with_hill_twice_remembered()
  paste(tab, "Long", "{"and so on ".repeat(35)}commonwealths{" and so".repeat(5)}.")
  write_meaning(tab, 105, "una palabra muy larga, ".repeat(9))
  tab.visit("/practice?lang={each("en", "es")}")
  tab.resize(360, 640)
  tab.double_click(css(".choices button"))
  tab.double_click(css(".show"))
  expect tab.texts(css(".meaning")) == ["empinado"]
  tab.double_click(css(".choices button:first-child"))
  expect tab.texts(css("#offer")) == ["steep"]
  wait(1s)
  tab.double_click(css(".choices button:first-child"))
  expect asked(tab) == "basket" and tab.count(css(".meaning, .toast")) == 0

  // A click fails if something covers its button, as the toast with Undo could.
  for button in [
    ".show",
    ".choices > :first-child",
    ".choices > :last-child",
    ".show",
    ".choices > :last-child",
  ] {
    tab.click(css(button))
  }

  expect tab.count(css(".toast")) == 1 and asked(tab) == "commonwealths"
  tab.click(css(".show"))
  (sheet, word) = (tab.bounding_box(css(".question")), tab.bounding_box(css("mark")))
  expect sheet.y <= word.y and word.y + word.height <= sheet.y + sheet.height
  menu = tab.bounding_box(css("nav"))
  for box in tab.bounding_boxes(css(".choices button")) {
    expect box.height >= 44.0 and 480.0 <= box.y and box.y + box.height <= menu.y
  }

  expect not tab.overflows_horizontally(css("html, .question, .meaning, .choices button"))
}

test "the menu fits the top bar at any width" {
  set_time_limit(120s)
  tab = with_hill()
  tab.visit("/practice?lang=es")
  for width in [360, 768, 769, 1024, 1025] {
    tab.resize(width, 640)
    boxes = tab.bounding_boxes(css(".shell > header a"))
    expect boxes.all(box => box.height < 60.0 and box.x + box.width <= F64(width))
    expect every i in 1..boxes.size { not boxes[i - 1].overlaps(boxes[i]) }
  }
}
