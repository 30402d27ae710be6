// The first screen, which shows what to read next.
import ./app { Layout }
import ./card_dialog { CardDialog }
import ./reach { Tip }
import ./shelf
import ./survey
import ./text_card { FinishedText, TextCard }
import ./tips_view { TipList, Totals }
import ./welcome { Welcome }
import ./wording { say }

view LibraryScreen() at "/" in Layout {
  <title>{say(:app_name)}</title>
  if shelf.is_loading { return }
  if shelf.all.is_empty() { <Welcome/> } else { <Library/> }
}

view Library() {
  var opened: Tip? = none

  <main>
    <h1 class="sr-only">{say(:my_texts)}</h1>
    <div class="totals"><Totals/></div>
    <div class="shelves" tabindex="-1">
      if not survey.started.is_empty() {
        <section id="started">
          <h2>{say(:keep_reading)}</h2>
          <ul>
            for text in survey.started { <TextCard outlook={text} on.open={@opened = value}/> }
          </ul>
        </section>
      }
      <section id="unread">
        <h2>{say(:read_next)}</h2>
        if survey.unread.is_empty() {
          <div class="empty">
            <p>{say(:all_read)}</p>
            <a class="button primary" href="/add">{say(:add_text)}</a>
          </div>
        } else {
          <p class="muted">{say(:read_next_hint)}</p>
          <ol>
            for text in survey.unread { <TextCard outlook={text} on.open={@opened = value}/> }
          </ol>
        }
      </section>
      if not survey.finished.is_empty() {
        <section id="finished">
          <h2>{say(:finished_texts)}</h2>
          <ul>
            for book in survey.finished { <FinishedText book={book}/> }
          </ul>
        </section>
      }
    </div>
    <div class="advice"><TipList on.open={@opened = value}/></div>
    if @opened is some(tip) {
      <CardDialog subject={tip.subject()} on.close={@opened = none}/>
    }
  </main>
}
