// When an item is due for practice, and how an answer moves that day.
import json { Json }
import time { DayNumber }

pub const longest_wait = 30

const successes_to_offer = 3

pub type Answer = remembered | not_yet

// `successes` are those in a row, and `due` is in days since 1 January 1970. An item that she has
// never practiced has no Progress.
pub data Progress { successes: Size, due: Int }
pub Progress is Json

// The day from which it can be asked, which has passed if she's late.
pub fn due_day(progress: Progress?, today: DayNumber) -> Int {
  // Nothing drops out, whatever was saved and whatever the phone takes the date to be.
  claim result <= today + 30
  claim result == if progress is some(made) and made.due <= today + 30 { made.due } else { today }

  made = progress else return today

  // No answer puts it that far ahead, so the phone has lost its date, now or when she answered.
  if made.due > today + longest_wait { today } else { made.due }
}

pub fn is_due(progress: Progress?, today: DayNumber) -> Bool { due_day(progress, today) <= today }

// Whether it's due sooner than the other, or on the same day with a shorter run.
pub fn Progress.is_before(self, other: Progress, today: DayNumber) -> Bool {
  // Keeping the one that's before never puts off what's due.
  claim if result {
    is_due(self, today) or not is_due(other, today)
  } else {
    is_due(other, today) or not is_due(self, today)
  }

  claim if @due <= today + 30 and other.due <= today + 30 {
    result == (@due < other.due or (@due == other.due and @successes < other.successes))
  }

  (own_day, other_day) = (due_day(self, today), due_day(other, today))
  own_day < other_day or (own_day == other_day and @successes < other.successes)
}

pub fn after(before: Progress?, answer: Answer, today: DayNumber) -> Progress {
  spec run = before?.successes else 0
  claim answer == :remembered or result == Progress { successes: 0, due: today + 1 }
  claim answer == :not_yet
    or (result.successes == run + 1 and result.due == today + [1, 3, 7, 14, 30][min(run, 4)])

  // It can't be answered twice in a day, and isn't put so far off that the date seems lost.
  claim not is_due(result, today)

  successes = if answer == :remembered { (before?.successes else 0) + 1 } else { 0 }
  Progress { successes, due: today + days_to_wait(successes) }
}

table days_to_wait(successes: Size) -> Int {
  0..=1 => 1
  2     => 3
  3     => 7
  4     => 14
  else  => longest_wait
}

// Whether she has remembered it often enough to be asked if she knows it.
pub fn Progress.may_be_known(self) -> Bool { @successes >= successes_to_offer }
