// A word's or a phrase's card, for the screens that have no text to keep in view.
import widgets/dialog
import ./items { Subject }
import ./phrase_card { PhraseCard }
import ./study
import ./word_card { WordCard }

pub view CardDialog(subject: Subject, on.close) {
  // She can't choose a form in a list, and typing on another one would move her meaning to it. This
  // is a var so that the card stays on its form while she erases the meaning.
  var form = study.noted_form(subject.name())

  <dialog.Dialog aria-label={subject.name()} on.close={on.close()}>
    match subject {
      :word(_) => <WordCard form={@form} on.close={on.close()}/>
      :phrase(pieces) => <PhraseCard pieces={pieces} on.close={on.close()}/>
    }
  </dialog.Dialog>
}
