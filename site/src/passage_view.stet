// Draws a page of text, in which every word is a button.
import widgets/list_keys
import ./passage { Passage, ShownWord }

pub fn word_id(index: Int) -> HtmlName { "word-{index}" }

// `chosen` has the indexes of the words to ring, and `on.tap` sends the index of one that she taps.
// While she links a phrase, only the words of `only_sentence` can be tapped.
pub view PassageView(
  passage: Passage,
  chosen: [Int],
  only_sentence: Int?,
  shows_meanings: Bool,
  on.tap: Int,
) {
  // The page is one stop for the Tab key, and the arrow keys move among its words.
  var tab_stop = 0

  fn can_tap(index: Int) -> Bool {
    only_sentence is none or only_sentence == passage.words[index].sentence
  }

  fn move_focus(event: KeyEvent) {
    if event.alt or event.meta { return }
    move = list_keys.move_for(event.key, :row) else return
    @tab_stop = list_keys.item_after(
      move,
      Size.of(@tab_stop),
      passage.words.size,
      :stop,
      at => can_tap(at),
    ) else return
    event.prevent_default()
    Window.focus(word_id(@tab_stop))
  }

  <div class="passage" lang="en" translate="no" on.keydown={move_focus(event)}>
    for i, paragraph in passage.paragraphs key i {
      <p>
        for j, sentence in paragraph key j {
          for shown in passage.words[sentence.start..sentence.end] {
            <TextWord
              shown={shown}
              shows_meanings={shows_meanings}
              disabled={not can_tap(shown.index)}
              tabindex={if shown.index == @tab_stop { 0 } else { -1 }}
              aria-pressed={chosen.has(shown.index)}
              on.focus={@tab_stop = shown.index}
              on.click={on.tap(shown.index)}
            />
          }
          {sentence.ending}
        }
      </p>
    }
  </div>
}

view TextWord(shown: ShownWord, shows_meanings: Bool, ...button) {
  live notes = if shows_meanings { shown.notes() } else { [] }

  <span class.tied={shown.is_gap_tied}>{shown.token.gap}</span>
  <span class="token" class.noted={not @notes.is_empty()}>
    <span>
      {shown.token.opening}
      <button
        id={word_id(shown.index)}
        class="plain word {shown.standing.name}"
        class.in-phrase={shown.marked_phrase() is not none}
        class.tied={shown.is_tied}
        class.has-meaning={not shown.meaning.is_empty()}
        ...
      >
        {shown.token.spelling}
      </button>
      {shown.token.closing}
    </span>
    for i, note in @notes key i {
      <span class="note" class.for-phrase={note.is_for_phrase}>{note.text}</span>
    }
  </span>
}
