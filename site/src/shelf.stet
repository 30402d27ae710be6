// The texts that are saved in this browser.
import page
import storage
import ./books { Book, SavedText }
import ./stories

live texts = storage.records<SavedText>("texts")

pub live is_loading = @texts.is_loading
pub live all = @texts.all.map((id, saved) => Book(id, saved)).sorted_by(book => book.title)

pub fn find(id: Str) -> Book? { @all.first_where(book => book.id == id) }

// Returns the text's id. Pasting the same text again leads to the one that's already there.
pub fn add(saved: SavedText) -> Text {
  for id, other in @texts.all {
    if other.body.trim() == saved.body { return id }
  }

  id = page.uuid()
  @texts.set(id, saved)
  id
}

pub fn add_stories() {
  for (id, saved) in stories.all { @texts.set(id, saved) }
}

pub fn remove(id: Text) { @texts.remove(id) }
