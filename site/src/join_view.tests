import test_tabs { BrowserTab, css, role, wait }
import ./helpers {
  FakeKeeper, drawn, go_to, join, link, link_again, notes, offer_join, old_copy, open_copy, paste,
  save_copy, saved, separate, tap, write_meaning,
}
import ./keeping { Keeper }
import ./practice_helpers {
  FakeClock, due_count, due_days, in_lima, remember_all, sentence, set_clock, start_round,
}
import ./today { PhoneClock }

with test_tabs, Keeper = FakeKeeper {}, PhoneClock = FakeClock {}

const bread = "They give bread. She gave milk. He gives water."
const journeys = "I go. I went. I have gone."

fn reading(body: Str, browser: Str = "tab") -> BrowserTab {
  tab = in_lima(browser)
  paste(tab, "One", body)
  tab
}

fn with_gave_joined() -> BrowserTab {
  tab = reading(bread)
  write_meaning(tab, 1, "dar")
  tap(tab, 4)
  join(tab, " Give ")
  tab
}

test "joined forms share a note, a card, an entry, an item and a tip" {
  tab = with_gave_joined()
  if each(false, true) {
    tab.reload()
    tap(tab, 4)
  }

  expect notes(tab) == ["dar", "dar", "dar"] and drawn(tab, "marked") == "give gave gives"
  expect tab.is_visible("gave · give · gives") and due_count(tab) == "1"
  go_to(tab, "/words")
  expect tab.texts(css("td .meaning")) == ["dar"] and tab.count(css("td .name")) == 1
  go_to(tab, "/")
  expect tab.texts(css(".helpful li:first-child :is(.name, .times)")) == ["give", "3 times"]
}

test "a phrase is found through a joined form" {
  tab = reading("Never give up. She gave it up.")
  link(tab, [1, 2], "rendirse")
  tap(tab, 4)
  join(tab, "give")
  expect drawn(tab, "in-phrase") == "give up gave up" and notes(tab) == ["rendirse", "rendirse"]
}

test "a new form that joins a known word is known, and a marked one marks it" {
  tab = reading("The child sang.")
  first = tab.address()
  tab.click("Finish this page")
  paste(tab, "Two", "The children sang. The children ran.")
  go_to(tab, "/")
  expect tab.texts(css(".ring")) == ["50%"]

  is_tapped = each(false, true)
  if is_tapped {
    tab.click("Two")
    tap(tab, 1)
  } else {
    tab.click(css(".tip .name", text: "children"))
    expect tab.texts(css(".word-card .badge")) == ["New"]
  }

  join(tab, "child")
  expect tab.texts(css(".word-card .badge")) == [if is_tapped { "Learning" } else { "Known" }]
  tab.click("Close")
  go_to(tab, "/")
  expect tab.texts(css(".ring")) == [if is_tapped { "50%" } else { "83%" }]
  tab.visit(first)
  expect drawn(tab, "marked") == if is_tapped { "child" } else { "" }
}

test "both meanings show on every form, until she types another" {
  tab = reading(journeys)
  write_meaning(tab, 1, "ir")
  write_meaning(tab, 3, "fue")
  join(tab, "go")
  expect notes(tab) == ["fue; ir", "fue; ir"] and tab.value("My meaning") == "fue; ir"
  tap(tab, 6)
  join(tab, "went")
  expect notes(tab) == ["fue; ir", "fue; ir", "fue; ir"]
  tab.type("My meaning", "ir")
  expect notes(tab) == ["ir", "ir", "ir"]
}

test "the joined word is one item, with the progress that's due sooner" {
  tab = reading(journeys)
  address = tab.address()
  write_meaning(tab, 1, "ir")
  expect remember_all(tab) == ["go"]
  set_clock("2027-03-02")
  expect remember_all(tab) == ["go"]
  tab.visit(address)
  write_meaning(tab, 3, "fue")
  expect remember_all(tab) == ["went"]

  tab.visit(address)
  (index, other) = each((1, "went"), (3, "go"))
  tap(tab, index)
  join(tab, other)
  expect due_days(tab, ["go"]) == ["tomorrow"] and due_count(tab) == "0"
  set_clock("2027-03-03")
  expect remember_all(tab) == ["go"] and due_days(tab, ["go"]) == ["March 6, 2027"]
}

test "she's told why what she typed won't do, and neither that nor canceling changes anything" {
  tab = reading(bread)
  tap(tab, 1)
  before = saved(tab)
  for (typed, reason) in [
    ("", "Type the other word first."),
    ("42", "That is not a word. Use letters, and no numbers."),
    ("give up", "Type just one word."),
    ("gives", "“gives” is already a form of this word."),
  ] {
    offer_join(tab, typed)
    expect tab.texts(css("#join .alert")) == [reason] and tab.count(css("dialog")) == 0
    tab.click("Cancel")
  }

  offer_join(tab, "gave")
  expect tab.is_visible("Join “give, gives” with “gave”?")
  tab.click(css("dialog button", text: "Cancel"))
  expect saved(tab) == before and drawn(tab, "marked") == "give gives"
}

test "the other word needn't be in her texts, and its forms are found when she meets them" {
  tab = reading("She gave milk.")
  write_meaning(tab, 1, "dio")
  join(tab, "give")
  expect tab.is_visible("gave · give")
  paste(tab, "Two", "He is giving.")
  tap(tab, 2)
  expect notes(tab) == ["dio"] and tab.texts(css("blockquote")) == ["She gave milk."]
}

test "she's told that separated forms stay apart, and can still join each with another word" {
  tab = reading("We leave. He left. Leaves fall.")
  tap(tab, 4)
  separate(tab)
  join(tab, "leaf")
  tap(tab, 3)
  join(tab, "leave")
  before = saved(tab)
  offer_join(tab, each("leaves", "leaf"))
  expect tab.is_visible("You separated “leave” from “leaves”, so these can't be joined.")
  expect tab.count(css("dialog")) == 0 and saved(tab) == before
}

test "joined forms can be separated, for good, and each has its own meaning again" {
  tab = reading(bread)
  write_meaning(tab, 1, "dar")
  write_meaning(tab, 4, "dio")
  join(tab, "give")
  separate(tab)
  paste(tab, "Two", "Giving, gave.")
  expect notes(tab) == ["dar", "dio"]
  tap(tab, 0)
  offer_join(tab, "gave")
  expect tab.is_visible("You separated “give” from “gave”, so these can't be joined.")
}

test "a separation in another tab stops a join that she's being asked about" {
  tab = reading(bread)
  tap(tab, 4)
  offer_join(tab, "give")

  other = in_lima()
  other.visit(tab.address())
  tap(other, 4)
  join(other, "give")
  separate(other)

  tab.click(css("dialog button", text: "Join"))
  expect tab.is_visible("You separated “gave” from “give”, so these can't be joined.")
  expect drawn(tab, "marked") == "gave"
}

test "she can join by keyboard and in Spanish, beside a text or in a dialog" {
  tab = reading(bread)
  tap(tab, 4)
  (path, opener) = each((tab.address(), "#word-4"), ("/words", "td .name"))
  tab.visit("{path}?lang=es")
  tab.press_in(css(opener), "enter")
  tab.press_in("La misma palabra que…", "enter")
  expect tab.is_focused("La otra palabra")
  tab.press("escape")
  expect tab.is_focused("La misma palabra que…")

  tab.press("enter")
  tab.press("enter")
  expect tab.is_visible("Primero escribe la otra palabra.")
  tab.type("La otra palabra", "give")
  expect not tab.is_visible("Primero escribe la otra palabra.")
  tab.press("enter")
  expect tab.is_visible("¿Juntar “gave” con “give, gives”?")
  tab.press("escape")
  expect tab.is_focused("La otra palabra")

  tab.press("enter")
  tab.press_in(css("[role=alertdialog] button", text: "Juntar"), "enter")
  expect tab.is_visible("gave · give · gives") and tab.is_focused("La misma palabra que…")
}

// "Give up" is known and "gave up" is marked, and then she joins the two verbs.
fn with_both_phrases(first_meaning: Str = "rendirse") -> BrowserTab {
  tab = reading("Never give up. She gave up. They gave.")
  link(tab, [1, 2], first_meaning)
  tab.click("I know it")
  link(tab, [4, 5], "se rindió")
  tap(tab, 7)
  join(tab, "give")
  tab
}

// The name and the meaning of each entry in My words that has this standing.
fn entries(tab: BrowserTab, standing: Str) -> List<Text> {
  go_to(tab, "/words")
  tab.texts(css("tbody tr:has(.standing-{standing}) :is(.name, .meaning)")).filter(it => it != "")
}

test "two phrases that now have the same words stay as they are, even if she links one again" {
  tab = with_both_phrases()
  if each(false, true) { link_again(tab, [4, 5]) }

  expect entries(tab, "known") == ["give up", "rendirse"]
  expect entries(tab, "marked") == ["gave", "gave up", "se rindió"]
}

test "linking from the tap that led to a join takes nothing from the other word" {
  tab = reading("They give. She gave up.")
  tap(tab, 1)
  is_known = each(false, true)
  if is_known { tab.click("I know it") }
  tap(tab, 3)
  join(tab, "give")
  tab.click("Link it with other words")
  tap(tab, 4)
  tab.click("Mark this phrase")
  expect drawn(tab, "marked") == "give gave"

  tap(tab, 1)
  separate(tab)
  expect drawn(tab, "known") == if is_known { "give" } else { "" }
}

test "a question passes over a sentence that has either of the joined meanings" {
  tab = reading("Go (ir). Went (fue). She went home.")
  write_meaning(tab, 0, "ir")
  write_meaning(tab, 2, "fue")
  join(tab, "go")
  start_round(tab)
  expect sentence(tab) == "She went home."
}

test "a join travels in a copy, and opening that again changes nothing" {
  file = save_copy(with_gave_joined())
  phone = in_lima("phone")
  open_copy(phone, file)
  paste(phone, "Two", "We gave. They are giving.")
  expect notes(phone) == ["dar", "dar"] and drawn(phone, "marked") == "gave giving"

  before = saved(phone)
  open_copy(phone, file)
  expect phone.is_visible("The copy was added.") and saved(phone) == before
}

test "a copy's join loses no mark and no meaning, and this device still wins for each word" {
  tab = reading(journeys)
  write_meaning(tab, 1, "ir")
  write_meaning(tab, 3, "iba")
  join(tab, "go")

  phone = reading(journeys, browser: "phone")
  address = phone.address()
  write_meaning(phone, 3, "fue")
  if each(false, true) { phone.click("I know it") }
  open_copy(phone, save_copy(tab))
  phone.visit(address)
  expect notes(phone) == ["fue; ir", "fue; ir"] and drawn(phone, "marked") == "go went"
}

test "a copy from before a join doesn't undo it, or bring back a meaning that she has replaced" {
  tab = reading(journeys)
  address = tab.address()
  write_meaning(tab, 1, "ir")
  write_meaning(tab, 3, "fue")
  file = save_copy(tab)
  tab.visit(address)
  tap(tab, 1)
  join(tab, "went")
  tab.type("My meaning", "andar")
  open_copy(tab, file)
  tab.visit(address)
  expect notes(tab) == ["andar", "andar"]
}

test "a separation on either phone outranks a join on the other" {
  joined = with_gave_joined()
  address = joined.address()
  parted = reading(bread, browser: "phone")
  tap(parted, 4)
  join(parted, "gives")
  separate(parted)

  (from, to) = if each(false, true) { (joined, parted) } else { (parted, joined) }
  open_copy(to, save_copy(from))
  to.visit(address)
  expect drawn(to, "has-meaning") == "give gives"
}

test "a separation in the first release's copy still holds against a join" {
  tab = reading("A park, a parking.")
  address = tab.address()
  open_copy(tab, old_copy.bytes)
  tab.visit(address)
  tap(tab, 3)
  offer_join(tab, "park")
  expect tab.is_visible("You separated “parking” from “park”, so these can't be joined.")
}

test "on a phone, the field, the reason and the buttons are all in sight" {
  set_time_limit(120s)
  tab = reading(bread)
  tab.visit("{tab.address()}?lang={each("en", "es")}")
  tab.resize(360, 640)
  tap(tab, 1)
  tab.click(css("#same-word"))
  tab.type(css("#join input"), "gives")
  tab.press("enter")
  wait(1s)
  panel = tab.bounding_box(css(".panel"))
  for part in ["input", ".alert", ".row"] {
    box = tab.bounding_box(css("#join {part}"))
    expect panel.y <= box.y and box.y + box.height <= 640.5 and box.x + box.width <= 360.0
  }
}
