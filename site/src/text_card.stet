// One text in the library.
import icons { Icon }
import widgets/dialog
import ./books { Book }
import ./reach { Level, Outlook, Tip }
import ./shelf
import ./study
import ./wording { Say, say }

table level_name(level: Level) -> Say {
  :easy         => :level_easy
  :within_reach => :level_within_reach
  :stretch      => :level_stretch
  :hard         => :level_hard
}

pub view TextCard(outlook: Outlook, on.open: Tip) {
  live percent = outlook.now.percent()
  live level = reach.level(@percent)

  book = shelf.find(outlook.text_id) else return
  finished = study.current.finished_pages(book.id)
  unfinished = book.unfinished(finished)
  next = book.resume_at(finished) else return

  <li class="sheet text level-{@level.name}">
    <Ring percent={@percent} with_tips={outlook.with_tips.percent()}/>
    <div class="about">
      <h3 lang="en"><a href="/read/{book.id}/{next + 1}">{book.title}</a></h3>
      <p class="facts">
        <b>{say(level_name(@level))}</b>
        " · "<span>{say(:word_count(outlook.now.total))}</span>
        if unfinished.size < book.pages.size {
          " · "<span>{say(:pages_left(unfinished.size))}</span>
        }
      </p>
    </div>
    <DeleteButton book={book}/>
    if not outlook.tips.is_empty() {
      <p class="tips">
        <span>{say(:learn_to_reach(outlook.with_tips.percent()))}</span>
        for tip in outlook.tips key tip.label {
          <button class="small" lang="en" on.click={on.open(tip)}>{tip.label}</button>
        }
      </p>
    }
  </li>
}

pub view FinishedText(book: Book) {
  <li class="sheet text done">
    <Icon name={icons.circle_check}/>
    <h3 lang="en"><a href="/read/{book.id}/1">{book.title}</a></h3>
    <DeleteButton book={book}/>
  </li>
}

// The solid arc is what she knows, and the pale one is what the tips would add.
view Ring(percent: Int, with_tips: Int) {
  <div class="ring" role="img" aria-label={say(:you_know(percent))}>
    <svg viewBox="0 0 40 40">
      <circle cx="20" cy="20" r="17.5"/>
      <circle
        class="hoped"
        cx="20"
        cy="20"
        r="17.5"
        pathLength="100"
        stroke-dasharray="{with_tips} 100"
      />
      <circle
        class="reached"
        cx="20"
        cy="20"
        r="17.5"
        pathLength="100"
        stroke-dasharray="{percent} 100"
      />
    </svg>
    <span>"{percent}%"</span>
  </div>
}

view DeleteButton(book: Book) {
  action ask() {
    skip if running

    id = copy book.id
    is_sure = await dialog.confirm(
      say(:delete_question(book.title)),
      detail: say(:delete_detail),
      accept: say(:delete),
      decline: say(:cancel),
      is_destructive: true,
    )
    if not is_sure { return }

    shelf.remove(id)
    study.forget_finished_pages(id)
  }

  <button class="ghost icon" aria-label={say(:delete_named(book.title))} on.click={ask()}>
    <Icon name={icons.trash_2}/>
  </button>
}
