// The screen where she reads one page of a text.
import icons { Icon }
import storage
import ./app { Layout, Missing }
import ./books { Book }
import ./page_footer { Finish, PageFooter }
import ./pages { Place }
import ./panel { Panel }
import ./passage { Passage, ShownWord }
import ./passage_view { PassageView, word_id }
import ./selection { Selection }
import ./shelf
import ./study
import ./wording { say }

live shows_meanings = storage.slot("shows-meanings", true)

view ReaderScreen(id: Text, number: Int) at "/read/{id}/{number}" in Layout {
  if shelf.find(id) is some(book) and 1 <= number <= book.pages.size {
    <Reader book={book} position={number - 1}/>
  } else if not shelf.is_loading {
    <Missing/>
  }
}

view Reader(book: Book, position: Int) {
  var selection: Selection? = none
  var finish: Finish? = none
  live passage =
    Passage(book.pages[position], study.current, study.glossary, study.meanings, study.finder)
  live linking_in = if @selection is some(it) and it.task is :linking(_) {
    some(@passage.words[it.index].sentence)
  } else {
    none
  }

  fn tap(index: Int) {
    @finish = none
    if @linking_in is none {
      select(@passage.words[index])
    } else if edit @selection is some(it) {
      it.toggle_piece(index)
    }

    Window.scroll_into_view(word_id(index))
  }

  // A new word is marked by the tap itself, so it can't become known if she writes nothing.
  fn select(shown: ShownWord) {
    chosen = Selection(shown)
    if chosen.made_mark { study.set_standing(shown.token.form, :marked) }
    @selection = chosen
  }

  fn close() {
    closed = @selection.take() else return
    Window.focus(word_id(closed.index))
  }

  <title>{book.title}</title>
  <main class="reader" class.has-panel={@selection is not none} on.keydown.escape={close()}>
    <article class="sheet">
      <PageHeader book={book} position={position}/>
      // On a phone the legend is below the text, where someone new wouldn't see it.
      if study.current.finished.is_empty() { <p class="hint">{say(:reading_hint)}</p> }
      <PassageView
        passage={@passage}
        chosen={@selection?.ringed(@passage) else []}
        only_sentence={@linking_in}
        shows_meanings={@shows_meanings.value}
        on.tap={tap(value)}
      />
      if @linking_in is none {
        <PageFooter
          book={book}
          position={position}
          new_words={@passage.new_word_count()}
          finish={edit @finish}
          on.finish={@selection = none}
        />
      }
    </article>
    if @selection is some(selection) {
      <aside class="panel">
        <Panel
          here={Place { text_id: book.id, position }}
          passage={@passage}
          selection={selection}
          on.change={@selection = value}
          on.close={close()}
        />
      </aside>
    }
    <Legend/>
  </main>
}

view PageHeader(book: Book, position: Int) {
  live number = position + 1

  <header>
    <h1 lang="en">{book.title}</h1>
    <div class="pager">
      if @number > 1 {
        <a
          class="button ghost icon"
          href="/read/{book.id}/{@number - 1}"
          aria-label={say(:previous_page)}
        >
          <Icon name={icons.chevron_left}/>
        </a>
      }
      <span>{say(:page_of(@number, book.pages.size))}</span>
      if @number < book.pages.size {
        <a
          class="button ghost icon"
          href="/read/{book.id}/{@number + 1}"
          aria-label={say(:next_page)}
        >
          <Icon name={icons.chevron_right}/>
        </a>
      }
    </div>
  </header>
}

view Legend() {
  <aside class="legend">
    <h2>{say(:reading_hint)}</h2>
    <dl>
      <dt><span class="word new">"river"</span></dt><dd>{say(:legend_new)}</dd>
      <dt><span class="word marked">"river"</span></dt><dd>{say(:legend_marked)}</dd>
      <dt>
        <span class="word in-phrase">"pick"</span>" it "<span class="word in-phrase">"up"</span>
      </dt>
      <dd>{say(:legend_phrase)}</dd>
      <dt><span class="word">"river"</span></dt><dd>{say(:legend_known)}</dd>
    </dl>
    <label>
      <input
        type="checkbox"
        role="switch"
        checked={@shows_meanings.value}
        on.change={@shows_meanings.set(checked)}
      />
      {say(:show_meanings)}
    </label>
  </aside>
}
