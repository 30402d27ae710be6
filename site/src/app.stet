// A reader for someone who's teaching herself English. This file has the frame around every screen.
import calls { CallError }
import icons { Icon }
import locale
import router
import site
import widgets/dialog
import widgets/toasts
import ./add_screen
import ./keeping { BrowserKeeper, Keeper }
import ./library_screen
import ./page_footer
import ./phrase_card
import ./practice_screen
import ./reader_screen
import ./shelf
import ./study
import ./ticks
import ./today { PhoneClock, RealClock }
import ./wording { say }
import ./words_screen

// She may have a connection only now and then, so the whole page is kept on the device.
const config = site.Config {
  offline: site.Offline { files: ["icon.svg"] },
  install: site.Install { name: "Words I Know", icon: "icon.png", theme_color: "#b5402a" },
}

with Keeper = BrowserKeeper {}, PhoneClock = RealClock {}

// A separation can't be undone, so she's always asked first.
claim before study.separate(_) { dialog.confirm returned true }

// Nor can deleting a text, and a join can be undone only by a separation.
claim before study.join(_) { dialog.confirm returned true }
claim before shelf.remove(_) { dialog.confirm returned true }

// Nothing else finishes a page for her, or says that she knows a phrase.
claim never uses study.finish_page except [page_footer.PageFooter]
claim never uses study.set_phrase_known except [phrase_card.PhraseCard, ticks.mark_known]
claim never uses study.tick except [ticks.mark_known]

// Nothing else asks the browser to keep her data, which may put a question in front of her.
claim never uses Keeper.ask except [keeping.ask_to_keep]

pub view Layout(children: view()) {
  live section = router.segments().first() else ""

  <div class="shell">
    <header>
      <a class="brand" href="/"><Icon name={icons.highlighter}/>{say(:app_name)}</a>
      <nav>
        <a href="/" aria-current={if @section == "" { "page" }}>
          <Icon name={icons.library_big}/>{say(:my_texts)}
        </a>
        <a href="/practice" aria-current={if @section == "practice" { "page" }}>
          <Icon name={icons.repeat}/>{say(:practice)}
          <span class="badge due-count" class.primary={study.due_count > 0}>
            {locale.number(study.due_count)}
          </span>
        </a>
        <a href="/words" aria-current={if @section == "words" { "page" }}>
          <Icon name={icons.notebook_pen}/>{say(:my_words)}
        </a>
        <a href="/add" aria-current={if @section == "add" { "page" }}>
          <Icon name={icons.clipboard_paste}/>{say(:add_text)}
        </a>
      </nav>
      <div class="row">
        if locale.language().starts_with("es") {
          <a class="button ghost small" lang="en" href="?lang=en">
            <Icon name={icons.languages}/>"English"
          </a>
        } else {
          <a class="button ghost small" lang="es" href="?lang=es">
            <Icon name={icons.languages}/>"Español"
          </a>
        }
      </div>
    </header>
    if study.is_unreadable {
      <p class="alert danger" role="alert">{say(:unreadable_notebook)}</p>
    }
    children()
    <dialog.ConfirmDialog/>
    <toasts.ToastList class.raised={@section == "practice"}/>
  </div>
}

view NotFound(_error: CallError) at else in Layout { <Missing/> }

pub view Missing() {
  <title>{say(:app_name)}</title>
  <main class="flow narrow">
    <div class="empty">
      <h1>{say(:not_found)}</h1>
      <a class="button" href="/">{say(:my_texts)}</a>
    </div>
  </main>
}
