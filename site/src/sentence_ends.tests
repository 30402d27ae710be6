// Where a sentence ends, as she meets it in linking, in her phrases and in her questions.
import json
import test_tabs { css, open_tab }
import ./helpers { FakeKeeper, drawn, link, notes, open_copy, paste, tap, write_meaning }
import ./keeping { Keeper }
import ./practice_helpers { FakeClock, questions }
import ./today { PhoneClock }

with test_tabs, Keeper = FakeKeeper {}, PhoneClock = FakeClock {}

test "every emoji is a mark, and a number or a bracket alone isn't" {
  emoji = unicode.property_ranges("Emoji") else panic("it's a property")
  var strays = "", tried = 0
  for range in emoji.chunks(2) {
    for code in range[0]..=range[1] {
      c = Char.of(code) else continue
      tried += 1
      if unmarked(".{c}") != "." { strays.push_char(c) }
    }
  }

  expect strays == "#0123456789" and tried > 1000
  for text in [".[]", ".[1", ". [1]", "[1].", ".-", ".+"] { expect unmarked(text) == text }
}

test "she can link across an abbreviation, and is asked the whole sentence" {
  tab = open_tab("/")
  text = "They took the U.S. flag down."
  paste(tab, "", text)
  link(tab, [1, 6], "bajar")
  write_meaning(tab, 5, "bandera")
  expect questions(tab) == [(text, "bajar"), (text, "bandera")]
}

test "a phrase is found across an abbreviation, so finishing the page leaves its words new" {
  tab = open_tab("/")
  paste(tab, "", "Pick it up.")
  link(tab, [0, 2], "recoger")
  paste(tab, "", "Please pick Prof. Lee up. Pick J. K. Rowling up. Pick the 3.5 kg bag up.")
  expect notes(tab) == ["recoger", "recoger", "recoger"]
  tab.click("Finish this page")
  expect drawn(tab, "new") == "pick up Pick up Pick up"

  paste(tab, "", "You pick, as do I. Up we go.")
  expect drawn(tab, "in-phrase") == ""
}

test "a phrase isn't found across a full stop that has a footnote mark" {
  tab = open_tab("/")
  paste(tab, "", "We go on.")
  link(tab, [1, 2], "seguir")
  for mark in ["[1]", "[1][2]", "¹", "😀", "*", "_"] {
    paste(tab, "", "They had to go.{mark} On Monday they left.")
    expect drawn(tab, "in-phrase") == "" and tab.texts(css(".token"))[3] == "go.{mark}"
  }
}

test "a question is one sentence, with its own footnote mark" {
  tab = open_tab("/")
  paste(tab, "", "Llamas came in 1911.[1] They carry loads.[2] Their wool is soft.")
  write_meaning(tab, 5, "cargas")
  expect questions(tab) == [("They carry loads.[2]", "cargas")]
}

test "a line that ends in a footnote mark ends its sentence, though not its paragraph" {
  tab = open_tab("/")
  paste(tab, "", "We go on.")
  link(tab, [1, 2], "")
  for (mark, paragraphs) in [("[1]", 1), ("", 2)] {
    paste(tab, "", "After the long day at the market they had to go.{mark}\nOn Monday they left.")
    expect tab.count(css(".passage p")) == paragraphs and drawn(tab, "in-phrase") == ""
  }
}

test "a question doesn't reach back over a line that ends in a footnote mark" {
  tab = open_tab("/")
  paste(tab, "", "After the long day at the market they had to go.[1]\nOn Monday they left.")
  write_meaning(tab, 12, "lunes")
  expect questions(tab) == [("On Monday they left.", "lunes")]
}

test "a phrase is found across a title, a letter or a lettered mark, but not etc. or a line's end" {
  tab = open_tab("/")
  paste(tab, "", "Pick it up.")
  link(tab, [0, 2], "")
  for (text, found, paragraphs) in [
    ("Please pick Mr. Lee up.", "pick up", 1),
    ("Pick plan B. Up we go.", "Pick Up", 1),
    ("You pick.[a] Up we go.", "pick Up", 1),
    ("Pick pens, etc. Up we go.", "", 1),
    ("Please pick Mr.\nLee up.", "", 2),
  ] {
    paste(tab, "", text)
    expect drawn(tab, "in-phrase") == found and tab.count(css(".passage p")) == paragraphs
  }
}

test "a text keeps its pages and its finished ones, and its sentences are mended within them" {
  text = "They took the U.S. flag down.[1] ".repeat(60).trim_suffix(" ")
  tab = open_tab("/")
  is_saved_earlier = each(true, false)
  if is_saved_earlier {
    earlier = json.fill(
      `{"notebook": {"finished": {"a": [0]}}, "texts": {"a": {"title": "Flags", "body": ?}}}`,
      text,
    )
    open_copy(tab, earlier.bytes)
  } else {
    paste(tab, "Flags", text)
    tab.click("Finish this page")
  }

  tab.click("My texts")
  tab.click("Flags")
  expect tab.is_visible("Page 2 of 4")
  start = tab.address().trim_suffix("2")

  // The page begins "flag down.[1] They took".
  tap(tab, 3)
  tab.click("Link it with other words")
  expect tab.texts(css(".passage .word:not([disabled])")).join(" ") == "They took the U S flag down"
  expect tab.is_disabled(css("#word-1"))
  tap(tab, 8)
  tab.click("Mark this phrase")
  tab.type("My meaning", "bajar")
  expect questions(tab) == [("They took the U.S. flag down.[1]", "bajar")]

  for at, size in [117, 119, 119, 65] {
    tab.visit("{start}{at + 1}")
    expect tab.count(css(".passage .word")) == size
  }
}
