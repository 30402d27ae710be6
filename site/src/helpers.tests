// Steps and samples that the page tests share. Those for practice are in practice_helpers.tests.
import test_tabs { BrowserTab, css }
import ./keeping { Keeper }

// A copy as the first release wrote it, which she may open years later.
pub const old_copy: Str = embed "samples/old_copy.json"

// A copy of the hill in practice_helpers.tests, from the release before practice. It has no
// progress, and doesn't say where she linked "picked up".
pub const old_hill: Str = embed "samples/hill_before_practice.json"

// A page test that uses the real one has to run in Chromium, which is several times slower.
pub data FakeKeeper { is_willing: Bool = false, is_persistent: Bool = false }

pub FakeKeeper is Keeper {
  fn has_agreed(self) -> Keeper.has_agreed {
    if @is_persistent { :yes } else { :no }
  }

  fn ask(edit self) -> Keeper.ask {
    @is_persistent = @is_willing
    if @is_willing { :yes } else { :no }
  }
}

// Goes by the menu, and so without loading the page afresh.
pub fn go_to(tab: BrowserTab, path: Str) { tab.click(css("nav a[href='{path}']")) }

pub fn paste(tab: BrowserTab, title: Str, body: Str) {
  tab.visit("/add")
  tab.type("English text", body)
  tab.type("Title (optional)", title)
  tab.click("Save the text")
}

// Taps the word at this place on the page, counting from 0.
pub fn tap(tab: BrowserTab, index: Int) { tab.click(css("#word-{index}")) }

pub fn write_meaning(tab: BrowserTab, index: Int, meaning: Str) {
  tap(tab, index)
  tab.type("My meaning", meaning)
}

// The words on the page that are drawn with this class.
pub fn drawn(tab: BrowserTab, class: Str) -> Text {
  tab.texts(css(".passage .word.{class}")).join(" ")
}

pub fn notes(tab: BrowserTab) -> List<Text> { tab.texts(css(".passage .note")) }

pub fn link(tab: BrowserTab, indexes: [Int], meaning: Str) {
  tap(tab, indexes[0])
  tab.click("Link it with other words")
  for index in indexes[1..] { tap(tab, index) }
  tab.click("Mark this phrase")
  tab.type("My meaning", meaning)
}

// Links a phrase where it's already found, so that a tap opens the phrase's card first.
pub fn link_again(tab: BrowserTab, indexes: [Int]) {
  tap(tab, indexes[0])
  tab.click(css(".segmented button:last-child"))
  tab.click("Link it with other words")
  for index in indexes[1..] { tap(tab, index) }
  tab.click("Mark this phrase")
}

pub fn delete(tab: BrowserTab, title: Str) {
  go_to(tab, "/")
  tab.click("Delete {title}")
  tab.click(css("dialog button", text: "Delete"))
}

// Separates the form whose card is open from the others.
pub fn separate(tab: BrowserTab) {
  tab.click("Not the same word?")
  tab.click("Separate")
  tab.click(css("dialog button", text: "Separate"))
}

// Types the other word on the card that's open, and stops before any question.
pub fn offer_join(tab: BrowserTab, typed: Str) {
  tab.click("Same word as…")
  tab.type("The other word", typed)
  tab.click("Join")
}

pub fn join(tab: BrowserTab, typed: Str) {
  offer_join(tab, typed)
  tab.click(css("[role=alertdialog] button", text: "Join"))
}

// The notebook, as it's stored.
pub fn saved(tab: BrowserTab) -> Text {
  tab.stored(:unsent, "notebook") else panic("nothing is saved")
}

pub fn save_copy(tab: BrowserTab) -> List<u8> {
  go_to(tab, "/words")
  tab.click("Save a copy")
  tab.downloads().last()?.body else panic("nothing was downloaded")
}

pub fn open_copy(tab: BrowserTab, bytes: [u8]) {
  tab.visit("/words")
  tab.add_file("copy.json", "application/json", bytes)
  tab.type(css("input[type=file]"), "copy.json")
}
