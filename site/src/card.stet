// The parts that a word's card and a phrase's card share.
import icons { Icon }
import locale
import time
import ./items { Item }
import ./study
import ./today
import ./wording { Say, say }
import ./words { Standing }

pub table standing_name(standing: Standing) -> Say {
  :new    => :standing_new
  :marked => :standing_marked
  :known  => :standing_known
}

pub view StandingBadge(standing: Standing) {
  <span class="badge standing-{standing.name}">{say(standing_name(standing))}</span>
}

pub view CardHeader(name: Str, standing: Standing, on.close) {
  <div class="card-header">
    <div class="row">
      <h2 lang="en" translate="no">{name}</h2>
      <StandingBadge standing={standing}/>
    </div>
    <button class="ghost icon" aria-label={say(:close)} on.click={on.close()}>
      <Icon name={icons.x}/>
    </button>
  </div>
}

// Every key is saved, so nothing is lost however the card is left.
pub view MeaningField(meaning: Text, takes_focus: Bool, on.write: Text, on.done) {
  <form on.submit={on.done()}>
    <label>
      {say(:my_meaning)}
      <input
        value={meaning}
        placeholder={say(:meaning_placeholder)}
        autofocus={takes_focus}
        autocomplete="off"
        autocapitalize="none"
        spellcheck="false"
        enterkeyhint="done"
        on.input={on.write(value)}
      />
    </label>
  </form>
}

// Draws nothing for what isn't being practiced.
pub view NextPractice(item: Item) {
  exercise = study.to_practice.get(item) else return

  <small class="muted due">{say(:next_practice(when(exercise.due_day(today.day))))}</small>
}

pub fn when(due: Int) -> Text {
  if due <= today.day { return say(:due_now) }
  if due == today.day + 1 { return say(:due_tomorrow) }

  locale.date(time.Date.from_day_number(due), :long)
}
