// What the reader is doing at one place on a page.
import ./passage { Passage, ShownWord }
import ./phrases { Pieces }

// While she's linking, the list has the indexes of the pieces so far, in the page's order.
pub type Task = word | phrase(Pieces) | linking(List<Int>)

pub data Selection {
  index: Int,
  task: Task,
  // Whether the tap that made this selection also marked the word.
  made_mark: Bool = false,
  // Whether what's on the card was marked just now, so that its meaning is the next thing to write.
  wants_meaning: Bool = false,
}

// A tap on a piece of a marked phrase is about the phrase.
pub fn Selection.new(tapped: ShownWord) -> Selection {
  if tapped.marked_phrase() is some(phrase) {
    return Selection { index: tapped.index, task: :phrase(phrase.pieces) }
  }

  is_new = tapped.standing == :new
  Selection { index: tapped.index, task: :word, made_mark: is_new, wants_meaning: is_new }
}

pub fn Selection.doing(self, task: Task) -> Selection {
  Selection { ..self, task, wants_meaning: false }
}

// The word that she started from is always a piece.
pub fn Selection.toggle_piece(edit self, index: Int) {
  :linking(pieces) = @task else return
  if index == @index { return }

  @task = :linking(
    if pieces.has(index) {
      pieces.filter(other => other != index)
    } else {
      (pieces + [index]).sorted()
    }
  )
}

// The indexes of the words to draw a ring around.
pub fn Selection.ringed(self, passage: Passage) -> List<Int> {
  shown = passage.words[@index]
  match @task {
    :word => [@index]
    :linking(pieces) => pieces
    :phrase(pieces) => {
      found = shown.phrases.first_where(phrase => phrase.pieces == pieces) else return [@index]
      start = passage.words.find_where(other => other.sentence == shown.sentence)
        else panic("it has a word")
      found.positions.map(at => start + at)
    }
  }
}

// The most words that stand between two neighboring pieces.
pub fn widest_gap(indexes: [Int]) -> Int {
  var widest = 0
  for i in 1..indexes.size { widest = max(widest, indexes[i] - indexes[i - 1] - 1) }
  widest
}
