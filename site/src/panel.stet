// The panel beside a page, which has the card for what she tapped, or the phrase that she's
// linking.
import icons { Icon }
import ./pages { Place }
import ./passage { Passage, ShownWord }
import ./passage_view { word_id }
import ./phrase_card { PhraseCard }
import ./phrases { Origin }
import ./selection { Selection, Task, widest_gap }
import ./study
import ./word_card { WordCard }
import ./wording { say }

pub view Panel(
  passage: Passage,
  here: Place,
  selection: Selection,
  on.change: Selection,
  on.close,
) {
  live shown = passage.words[selection.index]

  // Once the tap's mark has gone, any later one is her own choice, which linking has to keep.
  task forget_tap {
    run while selection.made_mark and @shown.standing != :marked

    on.change(Selection { ..selection, made_mark: false })
  }

  fn start_linking() {
    on.change(selection.doing(:linking([selection.index])))
    Window.focus(word_id(selection.index))
  }

  fn link(indexes: [Int]) {
    // Her first tap was the start of this phrase, and didn't mean that the word itself is unknown.
    // But if she has joined it since, it may have other forms that are marked or known.
    form = copy @shown.token.form
    has_only_tap = selection.made_mark and study.glossary.forms_of(@shown.word) == [form]
    if has_only_tap and @shown.standing == :marked and @shown.meaning.is_empty() {
      study.set_standing(form, :new)
    }

    forms = indexes.map(index => passage.words[index].token.form)
    origin = Origin { text_id: here.text_id, position: here.position, indexes }
    pieces = study.link(forms, widest_gap(indexes), origin)
    on.change(Selection { index: selection.index, task: :phrase(pieces), wants_meaning: true })
  }

  match selection.task {
    :word => {
      <Switcher shown={@shown} task={selection.task} on.choose={on.change(selection.doing(value))}/>
      <WordCard
        key={selection.index}
        form={@shown.token.form}
        here={here}
        takes_focus={selection.wants_meaning}
        on.close={on.close()}
      >
        <button on.click={start_linking()}><Icon name={icons.link}/>{say(:link_words)}</button>
      </WordCard>
    }
    :phrase(pieces) => {
      <Switcher shown={@shown} task={selection.task} on.choose={on.change(selection.doing(value))}/>
      <PhraseCard
        key={pieces.join(" ")}
        pieces={pieces}
        here={here}
        takes_focus={selection.wants_meaning}
        on.close={on.close()}
      />
    }
    :linking(indexes) => {
      <Linker
        passage={passage}
        indexes={indexes}
        on.link={link(indexes)}
        on.cancel={on.change(selection.doing(:word))}
      />
    }
  }
}

// Chooses between a word and the phrases that it's a piece of.
view Switcher(shown: ShownWord, task: Task, on.choose: Task) {
  if shown.phrases.is_empty() { return }

  <div class="segmented" role="group" aria-label={say(:at_this_place)} lang="en">
    for i, pieces in Set.of(shown.phrases.map(phrase => phrase.pieces)).keys() key i {
      <button aria-pressed={task == :phrase(pieces)} on.click={on.choose(:phrase(pieces))}>
        {pieces.join(" ")}
      </button>
    }
    <button aria-pressed={task == :word} on.click={on.choose(:word)}>{shown.token.form}</button>
  </div>
}

view Linker(passage: Passage, indexes: [Int], on.link, on.cancel) {
  <div class="stack">
    <h2 lang="en" aria-live="polite">
      for i, index in indexes key index {
        if i > 0 {
          {if index - indexes[i - 1] > 1 { " … " } else { " " }}
        }
        <mark>{passage.words[index].token.form}</mark>
      }
    </h2>
    <p class="muted">{say(:linking_hint)}</p>
    <div class="row">
      <button class="primary" disabled={indexes.size < 2} on.click={on.link()}>
        <Icon name={icons.link}/>{say(:save_phrase)}
      </button>
      <button class="ghost" on.click={on.cancel()}>{say(:cancel)}</button>
    </div>
  </div>
}
