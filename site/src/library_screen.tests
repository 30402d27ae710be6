import test_tabs { BrowserTab, css, open_tab, wait }
import ./helpers { FakeKeeper, delete, drawn, link, paste, separate, tap }
import ./keeping { Keeper }

with test_tabs, Keeper = FakeKeeper {}

// She has read one text, so she knows "the", "dog", "gives", "it" and "up", and has three to go.
fn library() -> BrowserTab {
  tab = open_tab("/")
  paste(tab, "Read", "The dog gives. Up it.")
  tab.click("Finish this page")
  paste(tab, "A hard one", "Rain rains. The cat saw rain and rain.")
  paste(tab, "B middle", "The dogs saw the cat.")
  paste(tab, "C easy", "The dog gives it up.")
  tab.click("My texts")
  tab
}

test "unread texts are ranked by the share of their words that she knows" {
  tab = library()
  expect tab.texts(css("#unread h3")) == ["C easy", "B middle", "A hard one"]
  expect tab.texts(css("#unread .ring")) == ["100%", "60%", "12%"]
  expect tab.texts(css("#unread .facts"))
    == ["Easy for you · 5 words", "Many new words · 5 words", "Many new words · 8 words"]
  expect tab.texts(css("#finished h3")) == ["Read"]

  expect tab.texts(css(".tips button")) == ["saw", "cat", "rain", "cat", "saw", "and"]
  expect tab.attribute(css("#unread li:nth-child(2) .reached"), "stroke-dasharray") == "60 100"
  expect tab.attribute(css("#unread li:nth-child(2) .hoped"), "stroke-dasharray") == "100 100"
}

test "a marked phrase lowers a text whose words are all known" {
  tab = library()
  tab.click("C easy")
  link(tab, [2, 4], "")
  tab.click("My texts")
  expect tab.texts(css("#unread .ring")) == ["60%", "60%", "12%"]
  expect tab.texts(css(".tips button")).has("gives up")
}

// The percentage of the only text, its tips, and what they promise.
fn outlook(tab: BrowserTab) -> List<Text> {
  tab.click("My texts")
  tab.texts(css(".ring, .tips > *"))
}

test "a phrase that she knows counts as understood, but its words don't elsewhere" {
  tab = open_tab("/")
  paste(tab, "One", "She smiled in spite of it.")
  link(tab, [2, 3, 4], "")
  for index in [0, 1, 5] {
    tap(tab, index)
    tab.click("I know it")
  }

  expect outlook(tab) == ["50%", "Learn these to reach 100%:", "in spite of"]
  tab.click("I know “in spite of”")
  expect outlook(tab) == ["100%"] and tab.count(css(".tip")) == 0

  paste(tab, "Two", "It was spite.")
  tab.click("My texts")
  expect tab.texts(css("#unread .ring")) == ["100%", "33%"]
  expect tab.texts(css(".tip .name")) == ["was", "spite"]
  expect tab.texts(css(".tip .times")) == ["once", "once"]
  tab.click("One")
  expect drawn(tab, "new") == "in spite of"
}

test "a known phrase covers a marked word, but not the words between or a marked phrase" {
  tab = open_tab("/")
  paste(tab, "One", "Pick the box up.")
  link(tab, [0, 3], "")
  tab.click("I know it")
  expect outlook(tab) == ["50%", "Learn these to reach 100%:", "the", "box"]

  tab.click("One")
  tap(tab, 0)
  expect drawn(tab, "marked") == "Pick"
  expect outlook(tab) == ["50%", "Learn these to reach 100%:", "the", "box"]

  tab.click("One")
  link(tab, [2, 3], "")
  expect outlook(tab) == ["25%", "Learn these to reach 100%:", "box up", "the"]
}

test "learning a tip from its card moves the text up" {
  tab = library()
  tab.click(css(".tips button", text: "rain"))
  tab.click("I know it")
  tab.click("Close")
  expect tab.texts(css("#unread h3")) == ["C easy", "A hard one", "B middle"]
  expect tab.texts(css("#unread .ring")) == ["100%", "62%", "60%"]
}

test "a text that she has begun is measured by what's left, and opens where she stopped" {
  tab = open_tab("/")
  paste(tab, "Long", "Go{" on".repeat(116)}. Go a b c d e.")
  tab.click("Finish this page")
  tab.click("My texts")
  expect tab.texts(css("#started .facts")) == ["Many new words · 6 words · 1 page left"]
  expect tab.texts(css("#started .ring")) == ["16%"]
  expect tab.is_visible("Learn these to reach 83%:")
  expect tab.is_visible("You have started every text. Add another one!")
  tab.click("Long")
  expect tab.is_visible("Page 2 of 2")
}

fn page_that_opens(tab: BrowserTab, title: Str) -> Text {
  tab.click("My texts")
  tab.click(title)
  tab.texts(css(".pager span"))[0]
}

test "a text opens after the highest page that she has finished, and at last on those she skipped" {
  set_time_limit(120s)
  tab = open_tab("/")
  paste(tab, "Book", "Go{" on".repeat(69)}. ".repeat(10))
  address = tab.address().trim_suffix("/1")
  for number in [4, 5] {
    tab.visit("{address}/{number}")
    tab.click("Finish this page")
  }

  tab.click("My texts")
  expect tab.texts(css("#started .facts")) == ["Easy for you · 560 words · 8 pages left"]
  expect page_that_opens(tab, "Book") == "Page 6 of 10"

  tab.visit("{address}/8")
  expect page_that_opens(tab, "Book") == "Page 6 of 10"

  tab.visit("{address}/8")
  tab.click("Finish this page")
  tab.click("Undo")
  expect page_that_opens(tab, "Book") == "Page 6 of 10"

  tab.visit("{address}/10")
  tab.click("Finish this page")
  expect page_that_opens(tab, "Book") == "Page 1 of 10"
  tab.click("Finish this page")
  expect page_that_opens(tab, "Book") == "Page 2 of 10"
}

test "deleting a text keeps the words that she learned from it" {
  tab = library()
  delete(tab, "Read")
  expect tab.count(css("#finished")) == 0
  expect tab.texts(css("#unread .ring")) == ["100%", "60%", "12%"]
}

test "the most helpful words are counted over every text that she hasn't read" {
  tab = library()
  expect tab.texts(css(".tip .name")) == ["rain", "cat", "saw", "and"]
  expect tab.texts(css(".tip .times")) == ["4 times", "2 times", "2 times", "once"]
  expect tab.texts(css(".totals p")) == ["5 words you know", "0 you are learning"]

  tab.click(css(".tip .name", text: "cat"))
  tab.type("My meaning", "gato")
  tab.click("Close")
  expect tab.has_text(css(".helpful li:nth-child(2)"), "gato")
  expect tab.texts(css(".totals b")) == ["5", "1"]
}

test "eight words are listed as the most helpful, and four for each text" {
  tab = open_tab("/")
  paste(tab, "One", "A b c d e f g h j j.")
  tab.click("My texts")
  expect tab.texts(css(".tip .name")) == ["j", "a", "b", "c", "d", "e", "f", "g"]
  expect tab.texts(css(".tips button")) == ["j", "a", "b", "c"]
}

test "forms that she has separated are counted apart" {
  tab = open_tab("/")
  paste(tab, "One", "Park, parks, parking, parking, parking.")
  tap(tab, 2)
  separate(tab)
  tab.click("I know it")
  tab.click("My texts")
  expect tab.texts(css("#unread .ring")) == ["60%"]
  expect tab.texts(css(".tip .name")) == ["park"] and tab.texts(css(".tip .times")) == ["2 times"]
}

test "a text is unread again once its only finish is undone" {
  tab = open_tab("/")
  paste(tab, "One", "Rain falls.")
  tab.click("Finish this page")
  tab.click("Undo")
  tab.click("My texts")
  expect tab.texts(css("#unread h3")) == ["One"] and tab.count(css("#started")) == 0
}

test "a double tap on a tick makes one word known, and Undo takes it back" {
  tab = library()
  for _ in 0..2 { tab.click(css(".helpful li:first-child .icon")) }
  expect tab.texts(css(".tip .name")) == ["cat", "saw", "and"]
  wait(1s)
  tab.click("I know “saw”")
  expect tab.texts(css(".totals b")) == ["7", "0"]
  tab.click("Undo")
  expect tab.texts(css(".tip .name")) == ["cat", "saw", "and"]
}

test "each tip's bar is as long as its share of the first one's count" {
  tab = library()
  for (row, width) in [(1, "100%"), (2, "50%"), (4, "25%")] {
    style = tab.attribute(css(".helpful li:nth-child({row}) .bar"), "style") else ""
    expect style.contains("width: {width}")
  }
}

test "a tick works on a phrase, and Undo gives a marked word or phrase its mark back" {
  tab = library()
  tab.click("C easy")
  link(tab, [2, 4], "")
  tab.click("My texts")
  tab.click(css(".tip .name", text: "rain"))
  tab.click("I'm learning it")
  tab.click("Close")

  for (name, known) in [("gives up", "5"), ("rain", "6")] {
    tab.click("I know “{name}”")
    expect tab.texts(css(".totals b")) == [known, "1"]
    tab.click("Undo")
    expect tab.texts(css(".totals b")) == ["5", "2"]
    wait(1s)
  }
}

test "undoing a tick puts the mark back on the form that she had marked" {
  tab = open_tab("/")
  paste(tab, "Read", "We build.")
  tab.click("Finish this page")
  paste(tab, "Next", "We build a building.")
  tap(tab, 3)
  tab.click("I'm learning it")
  tab.click("My texts")
  tab.click("I know “build”")
  tab.click("Undo")

  tab.click("Next")
  tap(tab, 3)
  separate(tab)
  expect drawn(tab, "marked") == "building" and drawn(tab, "known") == "We build"
}

test "undoing a tick leaves a mark that she has made since" {
  tab = library()
  tab.click("I know “rain”")
  tab.click("A hard one")
  tap(tab, 0)
  tab.click("I'm learning it")
  tab.click("Undo")
  expect drawn(tab, "marked") == "Rain rains rain rain"
}

test "a text that's deleted and pasted again is unread" {
  tab = library()
  delete(tab, "Read")
  paste(tab, "Read", "The dog gives. Up it.")
  tab.click("My texts")
  expect tab.texts(css("#unread h3")).has("Read")
}
