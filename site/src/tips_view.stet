// Her totals, and the few words that would help most in all that she has left to read.
import icons { Icon }
import locale
import ./reach { Tip }
import ./study
import ./survey
import ./ticks
import ./wording { say }

pub view Totals() {
  live known = study.glossary.known_count()

  <div class="totals">
    <p class="known"><b>{locale.number(@known)}</b>" "{say(:known_total(@known))}</p>
    <p class="marked"><b>{locale.number(study.marked_count)}</b>" "{say(:marked_total)}</p>
  </div>
}

pub view TipList(on.open: Tip) {
  // The next row slides under her finger, so a double tap would count that one as known too.
  action say_known(tip: Tip) {
    skip if running

    ticks.mark_known(tip.subject())
    await sleep(500ms)
  }

  <section class="sheet helpful" tabindex="-1">
    <h2>{say(:helpful_words)}</h2>
    <p class="muted">
      {say(if survey.tips.is_empty() { :no_helpful_words } else { :helpful_hint })}
    </p>
    <ol>
      for tip in survey.tips key tip.label {
        <li>
          <button class="plain tip" on.click={on.open(tip)}>
            <span class="name" lang="en">{tip.label}</span>
            <span class="meaning">{study.meaning_of(tip.item)}</span>
            <span class="times">{say(:times(tip.times))}</span>
            <span class="bar" style.width="{tip.times * 100 / survey.tips[0].times}%"></span>
          </button>
          <button
            class="icon"
            aria-label={say(:i_know_named(tip.label))}
            title={say(:i_know_it)}
            on.click={say_known(tip)}
          >
            <Icon name={icons.check}/>
          </button>
        </li>
      }
    </ol>
  </section>
}
