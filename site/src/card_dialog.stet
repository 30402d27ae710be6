// A word's or a phrase's card, for the screens that have no text to keep in view.
import widgets/dialog
import ./phrase_card { PhraseCard }
import ./tally { Item }
import ./word_card { WordCard }

// For a word, `label` is the form to open.
pub view CardDialog(item: Item, label: Text, on.close) {
  <dialog.Dialog aria-label={label} on.close={on.close()}>
    match item {
      :word(_) => <WordCard form={label} on.close={on.close()}/>
      :phrase(pieces) => <PhraseCard pieces={pieces} on.close={on.close()}/>
    }
  </dialog.Dialog>
}
