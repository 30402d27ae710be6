// All that she can say about one phrase.
import icons { Icon }
import widgets/dialog
import ./card { CardHeader, MeaningField, NextPractice }
import ./examples_view { ExampleList }
import ./pages { Place }
import ./phrases { Pieces }
import ./study
import ./wording { say }

pub view PhraseCard(pieces: Pieces, here: Place? = none, takes_focus: Bool = false, on.close) {
  action remove() {
    skip if running

    name = copy pieces
    if not study.current.phrases.meaning(name).is_blank() {
      question = say(:remove_question(name.join(" ")))
      is_sure = await dialog.confirm(
        question,
        accept: say(:delete),
        decline: say(:cancel),
        is_destructive: true,
      )
      if not is_sure { return }
    }

    study.remove_phrase(name)
  }

  // Another tab may be the one that removes it.
  task close_once_removed {
    run while not study.current.phrases.all.has(pieces)

    on.close()
  }

  phrase = study.current.phrases.all.get(pieces) else return

  <div class="stack word-card">
    <CardHeader
      name={pieces.join(" ")}
      standing={if phrase.is_known { :known } else { :marked }}
      on.close={on.close()}
    />
    <MeaningField
      meaning={phrase.meaning}
      takes_focus={takes_focus}
      on.write={study.write_phrase_meaning(pieces, value)}
      on.done={on.close()}
    />
    <div class="row">
      if phrase.is_known {
        <button on.click={study.set_phrase_known(pieces, false)}>
          <Icon name={icons.highlighter}/>{say(:still_learning)}
        </button>
      } else {
        <button on.click={study.set_phrase_known(pieces, true)}>
          <Icon name={icons.check}/>{say(:i_know_it)}
        </button>
      }
      <button class="ghost" on.click={remove()}>
        <Icon name={icons.eraser}/>{say(:remove_phrase)}
      </button>
    </div>
    <NextPractice item={:phrase(pieces)}/>
    // A phrase that she linked across a gap has to stay separable, or it would vanish from that
    // place.
    if phrase.widest_gap == 0 {
      <label>
        <input
          type="checkbox"
          role="switch"
          checked={phrase.is_separable}
          on.change={study.set_separable(pieces, checked)}
        />
        {say(:can_separate)}
      </label>
    }
    if not phrase.is_known { <small class="muted">{say(:phrase_stays_marked)}</small> }
    <ExampleList item={:phrase(pieces)} here={here}/>
  </div>
}
