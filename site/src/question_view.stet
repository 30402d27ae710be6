// One question of a round.
import icons { Icon }
import ./exercises { Exercise }
import ./progress { Answer }
import ./question
import ./shelf
import ./study
import ./wording { say }

// The answers stay in one place, below "Show my meaning", so a double tap can't give one for her.
pub view Question(asked: Exercise, shows_meaning: Bool, on.show, on.answer: Answer) {
  live parts = question.sentence_for(asked, shelf.all, study.grouping, study.finder)

  // A long sentence may not fit a phone.
  task find_highlight {
    restart on @parts, shows_meaning

    Window.scroll_into_view("asked")
  }

  first = @parts.find_where(part => part.is_wanted)

  <div class="sheet question">
    <p id="question" lang="en" translate="no">
      for i, part in @parts key i {
        if part.is_wanted {
          <mark id={if i == first { "asked" }} class.phrase={asked.subject is :phrase(_)}>
            {part.text}
          </mark>
        } else {
          {part.text}
        }
      }
    </p>
  </div>
  if shows_meaning {
    <p class="meaning" tabindex="-1" translate="no" autofocus>{asked.meaning}</p>
  } else {
    <button class="primary show" aria-describedby="question" autofocus on.click={on.show()}>
      <Icon name={icons.eye}/>{say(:show_meaning)}
    </button>
  }
  <div class="choices">
    <button
      class.primary={shows_meaning}
      disabled={not shows_meaning}
      on.click={on.answer(:remembered)}
    >
      {say(:remembered)}
    </button>
    <button disabled={not shows_meaning} on.click={on.answer(:not_yet)}>{say(:not_yet)}</button>
  </div>
}
