// The part of a word's card where she says that it's the same word as another.
import icons { Icon }
import widgets/dialog
import ./forms
import ./grouping { Join, Obstacle }
import ./shelf
import ./study
import ./tokens
import ./wording { Say, say }

pub view SameWord(form: Text) {
  var is_open = false

  fn close() {
    @is_open = false
    Window.focus("same-word")
  }

  if @is_open {
    <JoinForm form={form} on.close={close()}/>
  } else {
    <div class="row">
      <button id="same-word" on.click={@is_open = true}>
        <Icon name={icons.merge}/>{say(:same_word_as)}
      </button>
    </div>
  }
}

view JoinForm(form: Text, on.close) {
  var typed = ""
  var problem: Say? = none

  action join(wanted: Join) {
    skip if running

    @problem = study.grouping.obstacle(wanted).map(obstacle => why_not(obstacle, wanted))
    if @problem is not none { return }

    is_sure = await dialog.confirm(
      say(:join_question(listed(wanted.form), listed(wanted.other))),
      detail: say(:join_detail),
      accept: say(:join),
      decline: say(:cancel),
    )
    if not is_sure { return }

    // Another tab may have joined or separated them while she was being asked.
    @problem = study.join(wanted).map(obstacle => why_not(obstacle, wanted))
    if @problem is none { await on.close() }
  }

  fn submit() {
    match tokens.read_typed(@typed) {
      :nothing => @problem = :typed_nothing
      :not_a_word => @problem = :typed_no_word
      :several => @problem = :typed_several
      :form(other) => join(Join { form, other })
    }
  }

  // Escape closes just this, and leaves the card open.
  fn go_back(event: KeyEvent) {
    event.prevent_default()
    event.stop_propagation()
    on.close()
  }

  // On a phone the card scrolls, and this may be below its edge.
  task stay_in_view {
    restart on @problem

    Window.scroll_into_view("join")
  }

  <form id="join" class="card-part" on.submit={submit()} on.keydown.escape={go_back(event)}>
    <label>
      {say(:other_word)}
      <input
        value={edit @typed}
        lang="en"
        autofocus
        autocomplete="off"
        autocapitalize="none"
        spellcheck="false"
        aria-invalid={@problem is not none}
        on.input={@problem = none}
      />
    </label>
    if @problem is some(problem) { <p class="alert danger" role="alert">{say(problem)}</p> }
    <div class="row">
      <button><Icon name={icons.merge}/>{say(:join)}</button>
      <button type="button" class="ghost" on.click={on.close()}>{say(:cancel)}</button>
    </div>
  </form>
}

fn listed(form: Text) -> Text {
  forms.met(form, shelf.all, study.current, study.glossary).join(", ")
}

fn why_not(obstacle: Obstacle, wanted: Join) -> Say {
  match obstacle {
    :same_word => :already_same(wanted.other)
    :separated(form, other) => :stay_separated(form, other)
  }
}
