// The screen where she practices what she's learning.
import ./app { Layout }
import ./card { when }
import ./exercises
import ./items { Subject }
import ./progress { Answer }
import ./question_view { Offer, Question }
import ./rounds { Round }
import ./shelf
import ./study
import ./survey
import ./ticks
import ./today
import ./wording { say }

view PracticeScreen() at "/practice" in Layout {
  var round = Round()

  fn start() {
    day = today.now()
    @round = Round(rounds.choose(study.to_practice, survey.usages, day))
  }

  fn answer(given: Answer) {
    // Practice never decides what she knows. Only "I know it" does.
    claim never uses study.set_standing
    claim never uses ticks.mark_known

    // Another tab may have taken away the question that she was answering.
    if not @round.shows_meaning { return }

    turn = copy @round.turns[0]
    saved = if turn.is_repeat { none } else { study.answer(turn.subject, given) }
    @round.answer(given, saved)
  }

  fn say_known(subject: Subject) {
    @round.close_offer()
    ticks.mark_known(subject)
  }

  task keep_up {
    restart on study.to_practice, today.day

    @round.keep_up(study.to_practice, study.grouping, today.day)
  }

  <title>{say(:practice)}</title>

  // The focus moves on at each press, so a key that's held down would press the next button too.
  <main class="practice" on.keydown.enter={if event.repeat { event.prevent_default() }}>
    <header>
      <h1>{say(:practice)}</h1>
      if not @round.turns.is_empty() {
        <span class="muted left">{say(:questions_left(@round.turns.size))}</span>
        <button class="ghost" on.click={@round = Round()}>{say(:stop_round)}</button>
      }
    </header>
    if @round.offer is some(subject) {
      if study.to_practice.get(subject.item(study.grouping)) is some(offered) {
        <Offer
          offered={offered}
          on.keep={@round.close_offer()}
          on.know={say_known(offered.subject)}
        />
      }
    } else if @round.turns.first() is some(turn) {
      if study.to_practice.get(turn.subject.item(study.grouping)) is some(asked) {
        <Question
          asked={asked}
          shows_meaning={@round.shows_meaning}
          on.show={@round.show_meaning()}
          on.answer={answer(value)}
        />
      }
    } else {
      <Overview last={@round} on.start={start()}/>
    }
  </main>
}

// What she sees before a round and after it.
view Overview(last: Round, on.start) {
  live left_out = study.marked_count - study.to_practice.size

  <div class="sheet overview" tabindex="-1" autofocus>
    if last.answered > 0 {
      <p class="result">{say(:round_result(last.remembered, last.answered))}</p>
    }
    if exercises.next_day(study.to_practice, today.day) is some(day) {
      <h2>{say(:due_count(study.due_count))}</h2>
      <p>
        {say(if study.due_count > 0 { :practice_hint } else { :next_practice(when(day)) })}
      </p>
    } else {
      <h2>{say(:nothing_to_practice)}</h2>
      <p>{say(:how_to_get_practice)}</p>
    }
  </div>
  if @left_out > 0 {
    <div class="sheet overview left-out">
      <p>{say(:left_out(@left_out))}</p>
      <a class="button" href="/words?only=no-meaning">{say(:write_meanings(@left_out))}</a>
    </div>
  }
  if study.due_count > 0 {
    <div class="choices">
      // The order of a round and its sentences come from her texts.
      <button class="primary" disabled={shelf.is_loading} on.click={on.start()}>
        {say(if last.answered > 0 { :another_round } else { :start_round })}
      </button>
    </div>
  }
}
