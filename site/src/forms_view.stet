// The part of a word's card that lists its forms, and lets her separate them.
import icons { Icon }
import widgets/dialog
import ./forms
import ./shelf
import ./study
import ./wording { say }

pub view FormList(form: Text) {
  var ticked: Set<Text>? = none
  live group = forms.met(form, shelf.all, study.current, study.glossary)

  action separate(chosen: Set<Text>) {
    skip if running

    made = forms.separation(@group, chosen)
    question = say(
      :separate_question(
        @group.filter(it => chosen.has(it)).join(", "),
        @group.filter(it => not chosen.has(it)).join(", "),
      )
    )
    is_sure = await dialog.confirm(
      question,
      detail: say(:separate_detail),
      accept: say(:separate),
      decline: say(:cancel),
    )
    if not is_sure { return }

    study.separate(made)
    @ticked = none
  }

  fn tick(other: Text, is_ticked: Bool) {
    if edit @ticked is some(set) {
      if is_ticked { set.add(other) } else { set.swap_remove(other) }
    }
  }

  if @group.size < 2 { return }

  <div class="card-part">
    <h3>{say(:forms)}</h3>
    if @ticked is some(chosen) {
      count = @group.count(it => chosen.has(it))
      <fieldset>
        <legend>{say(:tick_forms)}</legend>
        for other in @group {
          <label lang="en">
            <input type="checkbox" checked={chosen.has(other)} on.change={tick(other, checked)}/>
            {other}
          </label>
        }
      </fieldset>
      <div class="row">
        <button disabled={count == 0 or count == @group.size} on.click={separate(chosen)}>
          <Icon name={icons.split}/>{say(:separate)}
        </button>
        <button class="ghost" on.click={@ticked = none}>{say(:cancel)}</button>
      </div>
    } else {
      <p class="forms">
        <span lang="en">{@group.join(" · ")}</span>
        <button class="link" on.click={@ticked = Set.of([form])}>{say(:not_same_word)}</button>
      </p>
    }
  </div>
}
