// The first screen, which lists her texts.
import icons { Icon }
import widgets/dialog
import ./app { Layout }
import ./books { Book }
import ./shelf
import ./welcome { Welcome }
import ./wording { say }

view LibraryScreen() at "/" in Layout {
  <title>{say(:app_name)}</title>
  if shelf.is_loading { return }
  if shelf.all.is_empty() {
    <Welcome/>
    return
  }

  <main class="flow">
    <h1>{say(:my_texts)}</h1>
    <ul class="list">
      for book in shelf.all {
        <li>
          <h3><a href="/read/{book.id}/1">{book.title}</a></h3>
          <small>{say(:word_count(book.pages.sum(page => page.word_count())))}</small>
          <DeleteButton book={book}/>
        </li>
      }
    </ul>
  </main>
}

view DeleteButton(book: Book) {
  action ask() {
    skip if running

    id = copy book.id
    is_sure = await dialog.confirm(
      say(:delete_question(book.title)),
      detail: say(:delete_detail),
      accept: say(:delete),
      decline: say(:cancel),
      is_destructive: true,
    )
    if is_sure { shelf.remove(id) }
  }

  <button class="ghost icon" aria-label={say(:delete_named(book.title))} on.click={ask()}>
    <Icon name={icons.trash_2}/>
  </button>
}
