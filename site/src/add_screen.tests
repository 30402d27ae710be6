import codec
import test_tabs { css, open_tab, role }
import ./helpers { FakeKeeper, notes, paste, write_meaning }
import ./keeping { Keeper }

with test_tabs, Keeper = FakeKeeper {}

fn titles(tab: test_tabs.BrowserTab) -> List<Text> {
  tab.visit("/")
  tab.texts(css("h3"))
}

fn open_file(tab: test_tabs.BrowserTab, name: Str, in_hex: Str) {
  tab.add_file(name, "text/plain", codec.from_hex(in_hex) else panic("it's hex"))
  tab.type(css("input[type=file]"), name)
}

test "a pasted text is kept, and pasting it again doesn't make a second" {
  tab = open_tab("/")
  paste(tab, "", "The rain stops.")
  paste(tab, "Again", "The rain stops.\n")
  tab.reload()
  expect titles(tab) == ["The rain stops"]
}

test "a text with no title is named by its first sentence, numbers and all" {
  tab = open_tab("/")
  for line in ["Lesson 1", "Lesson 2", "Lesson 3: Food"] { paste(tab, "", "{line}\nThe dog ran.") }
  paste(tab, "", "In 1911, Bingham came to Machu Picchu with a mule.")
  paste(tab, "", "The cat sat. It slept.")
  expect titles(tab).sorted() == [
    "In 1911, Bingham came to Machu Picchu…",
    "Lesson 1",
    "Lesson 2",
    "Lesson 3: Food",
    "The cat sat",
  ]
}

test "a backtick or an opening quote inside a word is an apostrophe" {
  tab = open_tab("/")
  for _ in 0..2 {
    paste(tab, "One", "I don't know. I don`t know. I don‘t know. She said ‘know’.")
  }

  write_meaning(tab, 1, "no")
  expect notes(tab) == ["no", "no", "no"]
  expect tab.texts(css("#word-11")) == ["know"]
  tab.click("My texts")
  expect tab.texts(css(".facts")) == ["Many new words · 12 words"]
}

test "a text with no words is refused, and a half-filled form waits for her" {
  tab = open_tab("/")
  paste(tab, "Sums", "1 + 2")
  expect tab.is_visible("There are no words to read yet. Paste some English first.")
  tab.click("My texts")
  tab.click(css("nav a", text: "Add a text"))
  expect tab.value("Title (optional)") == "Sums" and tab.value("English text") == "1 + 2"
}

test "a text file fills the form, and another kind of file is explained" {
  tab = open_tab("/add")
  tab.add_file("Fox.txt", "text/plain", "\u{feff}A fox ran.".bytes)
  tab.add_file("book.pdf", "application/pdf", "%PDF-1.7".bytes)
  tab.type(css("input[type=file]"), "Fox.txt")
  tab.type(css("input[type=file]"), "book.pdf")
  expect tab.has_text(css(".alert"), "That file isn't plain text.")
  expect tab.value("Title (optional)") == "Fox" and tab.value("English text") == "A fox ran."
}

test "a file from Windows opens as it was written, and a renamed PDF or picture doesn't" {
  tab = open_tab("/add")
  in_utf8 = "536865206469646ee280997420676f20746f2074686520636166c3a92e"
  in_utf16 = "fffe53006800650020006400690064006e0019207400200067006f00"
    + "200074006f0020007400680065002000630061006600e9002e00"
  in_windows_1252 = "536865206469646e927420676f20746f2074686520636166e92e"
  open_file(tab, "Cafe.txt", each(in_utf8, in_utf16, in_windows_1252))
  expect tab.value("English text") == "She didn’t go to the café." and tab.count(css(".alert")) == 0

  pdf = "255044462d312e370a25e2e3cfd30a"
  png = "89504e470d0a1a0a0000000d49484452"
  open_file(tab, "Renamed.txt", each(pdf, png))
  expect tab.has_text(css(".alert"), "That file isn't plain text.")
  expect tab.value("English text") == "She didn’t go to the café."
}

test "the stories can be added, and a text is deleted only once she's sure" {
  tab = open_tab("/")
  tab.click("Try four short stories")
  tab.click("Delete Market Day")
  tab.click("Cancel")
  tab.click("Delete The Lost Llama")
  tab.click("Delete")
  expect titles(tab).sorted() == ["Catching the Fog", "Market Day", "The Grass Bridge"]
}
