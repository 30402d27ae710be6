// Draws a page of text, in which every word is a button.
import widgets/list_keys
import ./passage { Passage, ShownWord }

pub fn word_id(index: Int) -> HtmlName { "word-{index}" }

// `chosen` has the indexes of the words to ring. `on.tap` sends the index of the word that she
// tapped.
pub view PassageView(passage: Passage, chosen: [Int], shows_meanings: Bool, on.tap: Int) {
  // The page is one stop for the Tab key, and the arrow keys move among its words.
  var tab_stop = 0

  fn move_focus(event: KeyEvent) {
    if event.alt or event.meta { return }
    move = list_keys.move_for(event.key, :row) else return
    @tab_stop = list_keys.item_after(move, Size.of(@tab_stop), passage.words.size, :stop, _ => true)
      else return
    event.prevent_default()
    Window.focus(word_id(@tab_stop))
  }

  <div class="passage" lang="en" translate="no" on.keydown={move_focus(event)}>
    for i, paragraph in passage.paragraphs key i {
      <p>
        for j, sentence in paragraph key j {
          for shown in passage.words[sentence.start..sentence.end] {
            <TextWord
              shown={shown}
              shows_meanings={shows_meanings}
              tabindex={if shown.index == @tab_stop { 0 } else { -1 }}
              aria-pressed={chosen.has(shown.index)}
              on.focus={@tab_stop = shown.index}
              on.click={on.tap(shown.index)}
            />
          }
          {sentence.ending}
        }
      </p>
    }
  </div>
}

view TextWord(shown: ShownWord, shows_meanings: Bool, ...button) {
  live has_note = shows_meanings and shown.standing != :known and not shown.meaning.is_empty()

  {shown.token.gap}
  <span class="token" class.noted={@has_note}>
    <span>
      {shown.token.opening}
      <button
        id={word_id(shown.index)}
        class="plain word {shown.standing.name}"
        class.has-meaning={not shown.meaning.is_empty()}
        ...
      >
        {shown.token.spelling}
      </button>
      {shown.token.closing}
    </span>
    if @has_note { <span class="note">{shown.meaning}</span> }
  </span>
}
