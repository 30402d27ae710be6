// What's under a page: the button that finishes it, and then where to go next.
import icons { Icon }
import ./books { Book }
import ./notebook { Receipt }
import ./pages { Place }
import ./study
import ./wording { say }

// A finish that can still be undone, and how many words it made known.
pub data Finish { receipt: Receipt, gained: Int }

// She stays on the page when she finishes it, so that a double tap can't finish the next one too.
pub view PageFooter(book: Book, position: Int, new_words: Int, edit finish: Finish?, on.finish) {
  live finished = study.current.finished_pages(book.id)

  fn finish_page() {
    gained = copy new_words
    place = Place { text_id: book.id, position }
    @finish = Finish { receipt: study.finish_page(place, book.pages[position]), gained }
    on.finish()
    Window.focus("go-on")
  }

  fn undo() {
    last = @finish.take() else return
    study.undo_finish(last.receipt)
    Window.focus("finish")
  }

  <footer>
    if not @finished.has(position) or new_words > 0 {
      <p>{say(:finish_detail(new_words))}</p>
      <button id="finish" class="primary" on.click={finish_page()}>
        <Icon name={icons.check}/>{say(:finish_page)}
      </button>
    } else {
      next = book.next_unfinished(@finished, position)
      <p role="status">
        <strong>
          {say(if next is none { :text_finished } else { :page_finished })}
        </strong>
        if @finish is some(last) {
          {say(:words_gained(last.gained))}" "
          <button class="link" on.click={undo()}>{say(:undo)}</button>
        }
      </p>
      if next is some(unread) {
        <a id="go-on" class="button primary" href="/read/{book.id}/{unread + 1}">
          {say(:go_to_page(unread + 1))}<Icon name={icons.arrow_right}/>
        </a>
      } else {
        <a id="go-on" class="button primary" href="/">
          {say(:choose_next)}<Icon name={icons.arrow_right}/>
        </a>
      }
    }
  </footer>
}
