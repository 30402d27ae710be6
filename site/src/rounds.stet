// A round of practice: which items are asked, in what order, and how it has gone. It isn't saved.
import text_search
import time { DayNumber }
import ./exercises { Exercise, Exercises }
import ./grouping { Grouping }
import ./items { Item, Subject }
import ./progress { Answer, Progress }
import ./tally { Usage }

const items_per_round = 10

// A repeat comes after "Not yet", and its answer doesn't count.
pub data Turn { subject: Subject, is_repeat: Bool = false }

pub type Round {
  // The first is the question that she's on.
  pub readonly turns: List<Turn> = [],
  pub readonly shows_meaning: Bool = false,
  // What she has just remembered often enough to be offered "I know it", before the next question.
  pub readonly offer: Subject? = none,
  // These count only first answers.
  pub readonly answered: Int = 0,
  pub readonly remembered: Int = 0,
}
  // A meaning shows only because she asked for it, on this very question.
  claim every method except [show_meaning] {
    not @shows_meaning or (old @shows_meaning and @turns.first() == (old @turns).first())
  }

// The lowest is asked first.
data Rank { is_new: Bool, due: Int, rarity: Int, spelling: Text }
Rank is Ordered

data Candidate { item: Item, rank: Rank }

pub fn Round.new(chosen: [Subject] = []) -> Round {
  claim not result.shows_meaning and result.turns == chosen.map(subject => Turn { subject })

  Round { turns: chosen.map(subject => Turn { subject }) }
}

// `usages` has the counts that the tips go by.
pub fn choose(all: Exercises, usages: Map<Item, Usage>, today: DayNumber) -> List<Subject> {
  first_due(all, usages, today).map(chosen => all[chosen.item].subject)
}

fn first_due(all: Exercises, usages: Map<Item, Usage>, today: DayNumber) -> List<Candidate> {
  claim result.size <= 10
  claim every chosen in result {
    all.get(chosen.item) is some(exercise)
      and exercise.is_due(today)
      and chosen.rank == rank(exercise, usages.get(chosen.item), today)
  }

  claim every i in 1..result.size { result[i - 1].rank <= result[i].rank }
  claim every i in 0..result.size {
    every j in 0..i { result[j].item != result[i].item }
  }

  // What's due is left out only of a full round, in which nothing ranks after it.
  claim every item, exercise in all {
    not exercise.is_due(today)
      or result.any(chosen => chosen.item == item)
      or (result.size == 10
        and result.all(chosen => chosen.rank <= rank(exercise, usages.get(item), today)))
  }

  var due = List<Candidate>()
  for item, exercise in all {
    if exercise.is_due(today) {
      due.push(Candidate { item, rank: rank(exercise, usages.get(item), today) })
    }
  }

  due.sort_by(candidate => candidate.rank)
  due.truncate(items_per_round)
  due
}

fn rank(exercise: Exercise, usage: Usage?, today: DayNumber) -> Rank {
  Rank {
    is_new: exercise.progress is none,
    due: exercise.due_day(today),
    rarity: -(usage?.times else 0),
    spelling: text_search.fold(exercise.subject.name()),
  }
}

pub fn Round.close_offer(edit self) { @offer = none }

pub fn Round.show_meaning(edit self) { @shows_meaning = true }

// Takes her answer to the first turn. `saved` is the progress that it made, if it counted.
pub fn Round.answer(edit self, given: Answer, saved: Progress?) {
  require not @turns.is_empty()
  spec asked = (old @turns)[0]
  spec counts = not asked.is_repeat and saved is not none
  claim not @shows_meaning
  claim @answered == old @answered + if counts { 1 } else { 0 }
  claim @remembered == old @remembered + if counts and given == :remembered { 1 } else { 0 }
  claim if given == :not_yet and (counts or asked.is_repeat) {
    @turns == (old @turns)[1..] + [Turn { ..asked, is_repeat: true }]
  } else {
    @turns == (old @turns)[1..]
  }

  claim @offer
    == if counts and saved is some(made) and made.successes >= 3 {
      some(asked.subject)
    } else {
      old @offer
    }

  turn = @turns.remove(0)
  @shows_meaning = false
  if not turn.is_repeat {
    // Another tab has just answered it, or taken its mark.
    made = saved else return

    @answered += 1
    if given == :remembered { @remembered += 1 }
    if made.may_be_known() { @offer = turn.subject }
  }

  if given == :not_yet { @turns.push(Turn { ..turn, is_repeat: true }) }
}

// Drops what has lost its mark or its meaning, or has been answered in another tab.
pub fn Round.keep_up(edit self, all: Exercises, grouping: Grouping, today: DayNumber) {
  claim @turns == (old @turns).filter(turn => turn.can_be_asked(all, grouping, today))

  first = copy @turns.first()
  @turns = @turns.filter(turn => turn.can_be_asked(all, grouping, today))
  if @turns.first() != first { @shows_meaning = false }
  if @offer is some(subject) and not all.has(subject.item(grouping)) { @offer = none }
}

fn Turn.can_be_asked(self, all: Exercises, grouping: Grouping, today: DayNumber) -> Bool {
  all.get(@subject.item(grouping)) is some(exercise) and (@is_repeat or exercise.is_due(today))
}
