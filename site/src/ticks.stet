// Says that she knows a word or a phrase, and gives her a moment to undo that.
import widgets/toasts
import ./items { Subject }
import ./study
import ./wording { say }

// For a word, it's the subject's own form that's saved as known. Only the latest one can be undone.
pub action mark_known(subject: Subject) {
  restart if running

  match subject {
    :word(form) => {
      tick = study.tick(form)
      if await wants_undo(subject.name()) { study.undo_tick(tick) }
    }
    :phrase(pieces) => {
      dropped = study.set_phrase_known(pieces, true)
      if await wants_undo(subject.name()) { study.undo_phrase_tick(pieces, dropped) }
    }
  }
}

fn wants_undo(name: Text) -> Bool {
  await toasts.show_with_button(say(:now_known(name)), say(:undo), duration: 6s)
}
