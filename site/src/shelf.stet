// The texts that are saved in this browser.
import storage
import ./books { Book, SavedText }
import ./stories

live texts = storage.records<SavedText>("texts")

pub live is_loading = @texts.is_loading
pub live saved = @texts.all
pub live all = @saved.map((id, text) => Book(id, text)).sorted_by(book => book.title)

pub fn find(id: Str) -> Book? { @all.first_where(book => book.id == id) }

// Returns the text's id. Pasting the same text again leads to the one that's already there.
pub fn add(text: SavedText, pasted: Str) -> Text {
  earlier = books.unmended_id(pasted)
  if @saved.has(earlier) { return earlier }

  id = text.id()
  add_missing(Map.of_pairs([(id, text)]))
  id
}

pub fn add_stories() { add_missing(Map.of_pairs(stories.all)) }

pub fn add_missing(more: Map<Text, SavedText>) {
  for id, text in more {
    if not @saved.has(id) { @texts.set(id, text) }
  }
}

pub fn remove(id: Text) { @texts.remove(id) }
