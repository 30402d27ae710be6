// A round of practice: which items are asked, in what order, and how it has gone. It isn't saved.
import text_search
import time { DayNumber }
import ./exercises { Exercise, Exercises }
import ./grouping { Grouping }
import ./progress { Answer, Progress }
import ./schedule { Subject }
import ./tally { Item, Usage }

const items_per_round = 10

// A repeat comes after "Not yet", and its answer doesn't count.
pub data Turn { subject: Subject, is_repeat: Bool = false }

pub type Round {
  // The first is the question that she's on.
  pub readonly turns: List<Turn> = [],
  pub readonly shows_meaning: Bool = false,
  // What she has just remembered often enough to be offered "I know it", before the next question.
  pub readonly offer: Subject? = none,
  // These count only first answers.
  pub readonly answered: Int = 0,
  pub readonly remembered: Int = 0,
}
  // A meaning shows only because she asked for it, on this very question.
  claim every method except [show_meaning] {
    not @shows_meaning or (old @shows_meaning and @turns.first() == (old @turns).first())
  }

// The lowest is asked first.
data Rank { is_new: Bool, due: Int, rarity: Int, spelling: Text }
Rank is Ordered

pub fn Round.new(chosen: [Subject] = []) -> Round {
  claim not result.shows_meaning and result.turns == chosen.map(subject => Turn { subject })

  Round { turns: chosen.map(subject => Turn { subject }) }
}

// `usages` has the counts that the tips go by.
pub fn choose(all: Exercises, usages: Map<Item, Usage>, today: DayNumber) -> List<Subject> {
  var due = List<(Rank, Subject)>()
  for item, exercise in all {
    if exercise.is_due(today) {
      due.push((rank(exercise, usages.get(item), today), exercise.subject))
    }
  }

  due.sort_by(entry => entry.0)
  due.truncate(items_per_round)
  due.map(entry => entry.1)
}

fn rank(exercise: Exercise, usage: Usage?, today: DayNumber) -> Rank {
  Rank {
    is_new: exercise.progress is none,
    due: exercise.due_day(today),
    rarity: -(usage?.times else 0),
    spelling: text_search.fold(exercise.name()),
  }
}

pub fn Round.close_offer(edit self) { @offer = none }

pub fn Round.show_meaning(edit self) { @shows_meaning = true }

// Takes her answer to the first turn. `saved` is the progress that it made, if it counted.
pub fn Round.answer(edit self, given: Answer, saved: Progress?) {
  require not @turns.is_empty()
  claim not @shows_meaning

  turn = @turns.remove(0)
  @shows_meaning = false
  if not turn.is_repeat {
    // Another tab has just answered it, or taken its mark.
    made = saved else return

    @answered += 1
    if given == :remembered { @remembered += 1 }
    if made.may_be_known() { @offer = turn.subject }
  }

  if given == :not_yet { @turns.push(Turn { ..turn, is_repeat: true }) }
}

// Drops what has lost its mark or its meaning, or has been answered in another tab.
pub fn Round.keep_up(edit self, all: Exercises, grouping: Grouping, today: DayNumber) {
  claim @turns == (old @turns).filter(turn => turn.can_be_asked(all, grouping, today))

  first = copy @turns.first()
  @turns = @turns.filter(turn => turn.can_be_asked(all, grouping, today))
  if @turns.first() != first { @shows_meaning = false }
  if @offer is some(subject) and not all.has(subject.item(grouping)) { @offer = none }
}

fn Turn.can_be_asked(self, all: Exercises, grouping: Grouping, today: DayNumber) -> Bool {
  all.get(@subject.item(grouping)) is some(exercise) and (@is_repeat or exercise.is_due(today))
}
