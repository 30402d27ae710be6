// The screen where she practices what she's learning.
import ./app { Layout }
import ./card { when }
import ./exercises
import ./study
import ./today
import ./wording { say }

view PracticeScreen() at "/practice" in Layout {
  <title>{say(:practice)}</title>
  <main class="practice">
    <h1>{say(:practice)}</h1>
    <Overview/>
  </main>
}

view Overview() {
  live left_out = study.marked_count - study.to_practice.size

  <div class="sheet overview">
    if exercises.next_day(study.to_practice, today.day) is some(day) {
      <h2>{say(:due_count(study.due_count))}</h2>
      <p>
        {say(if study.due_count > 0 { :practice_hint } else { :next_practice(when(day)) })}
      </p>
    } else {
      <h2>{say(:nothing_to_practice)}</h2>
      <p>{say(:how_to_get_practice)}</p>
    }
  </div>
  if @left_out > 0 {
    <div class="sheet overview left-out">
      <p>{say(:left_out(@left_out))}</p>
      <a class="button" href="/words?only=no-meaning">{say(:write_meanings(@left_out))}</a>
    </div>
  }
}
