// The screen where she practices what she's learning.
import ./app { Layout }
import ./card { when }
import ./exercises
import ./study
import ./today
import ./wording { say }

view PracticeScreen() at "/practice" in Layout {
  <title>{say(:practice)}</title>
  <main class="practice">
    <h1>{say(:practice)}</h1>
    <Overview/>
  </main>
}

view Overview() {
  <div class="sheet overview">
    if exercises.next_day(study.to_practice, today.day) is some(day) {
      <h2>{say(:due_count(study.due_count))}</h2>
      <p>
        {say(if study.due_count > 0 { :practice_hint } else { :next_practice(when(day)) })}
      </p>
    } else {
      <h2>{say(:nothing_to_practice)}</h2>
      <p>{say(:how_to_get_practice)}</p>
    }
  </div>
}
