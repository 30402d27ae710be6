// How the texts that she hasn't finished look to her now.
import ./books { Book }
import ./reach
import ./shelf
import ./study
import ./tally { Tally }

const tip_count = 8

live finished_pages = study.current.finished

live tallies = shelf.all.filter_map(book => tally_what_is_left(book))

live outlooks =
  reach.ranked(@tallies.map(((id, counts)) => reach.outlook(id, counts, study.glossary)))

pub live usages = reach.combined_usages(@tallies.map(((_, counts)) => counts))

pub live tips = reach.best_tips(@usages, study.glossary, tip_count)
pub live started = @outlooks.filter(text => is_started(text.text_id))
pub live unread = @outlooks.filter(text => not is_started(text.text_id))
pub live finished = shelf.all.filter(book => not @tallies.any(((id, _)) => id == book.id))

// Returns none for a text that she has finished.
fn tally_what_is_left(book: Book) -> (Text, Tally)? {
  positions = book.unfinished(@finished_pages.get(book.id) else Set())
  if positions.is_empty() { return none }

  (book.id, Tally(positions.map(at => book.pages[at]), study.grouping, study.finder))
}

fn is_started(text_id: Text) -> Bool {
  @finished_pages.get(text_id) is some(positions) and not positions.is_empty()
}
