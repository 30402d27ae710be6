// Says that she knows a word or a phrase, and gives her a moment to undo that.
import widgets/toasts
import ./items { Item }
import ./study
import ./wording { say }

// For a word, `label` is the form that becomes known. Only the latest one can be undone.
pub action mark_known(item: Item, label: Text) {
  restart if running

  match item {
    :word(_) => {
      tick = study.tick(label)
      if await wants_undo(label) { study.undo_tick(tick) }
    }
    :phrase(pieces) => {
      dropped = study.set_phrase_known(pieces, true)
      if await wants_undo(label) { study.undo_phrase_tick(pieces, dropped) }
    }
  }
}

fn wants_undo(label: Text) -> Bool {
  await toasts.show_with_button(say(:now_known(label)), say(:undo), duration: 6s)
}
