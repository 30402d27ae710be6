// One question of a round, and the offer that may follow it.
import icons { Icon }
import ./exercises { Exercise }
import ./progress { Answer }
import ./question
import ./shelf
import ./study
import ./wording { say }

// The answers stay in one place, below "Show my meaning", so a double tap can't give one for her.
pub view Question(asked: Exercise, shows_meaning: Bool, on.show, on.answer: Answer) {
  live parts = question.sentence_for(asked, shelf.all, study.grouping, study.finder)

  // A long sentence may not fit a phone.
  task find_highlight {
    restart on @parts, shows_meaning

    Window.scroll_into_view("asked")
  }

  first = @parts.find_where(part => part.is_wanted)

  <div class="sheet question">
    <p id="question" lang="en" translate="no">
      for i, part in @parts key i {
        if part.is_wanted {
          <mark id={if i == first { "asked" }} class.phrase={asked.subject is :phrase(_)}>
            {part.text}
          </mark>
        } else {
          {part.text}
        }
      }
    </p>
  </div>
  if shows_meaning {
    <p class="meaning" tabindex="-1" translate="no" autofocus>{asked.meaning.text}</p>
  } else {
    <button class="primary show" aria-describedby="question" autofocus on.click={on.show()}>
      <Icon name={icons.eye}/>{say(:show_meaning)}
    </button>
  }
  <div class="choices">
    <button
      class.primary={shows_meaning}
      disabled={not shows_meaning}
      on.click={on.answer(:remembered)}
    >
      {say(:remembered)}
    </button>
    <button disabled={not shows_meaning} on.click={on.answer(:not_yet)}>{say(:not_yet)}</button>
  </div>
}

// "I know it" isn't where "I remembered" was, so a double tap can't make a word known.
pub view Offer(offered: Exercise, on.keep, on.know) {
  <div id="offer" class="sheet question">
    <p lang="en" translate="no">
      <mark class.phrase={offered.subject is :phrase(_)}>{offered.subject.name()}</mark>
    </p>
  </div>
  if offered.progress is some(made) {
    <p id="streak" class="streak">{say(:times_in_a_row(made.successes))}</p>
  }
  <div class="choices">
    <button aria-describedby="offer streak" autofocus on.click={on.keep()}>
      {say(:keep_practicing)}
    </button>
    <button on.click={on.know()}><Icon name={icons.check}/>{say(:i_know_it)}</button>
  </div>
}
