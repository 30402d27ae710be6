// All that she can say about one word.
import icons { Icon }
import ./card { CardHeader, MeaningField, NextPractice }
import ./examples_view { ExampleList }
import ./forms_view { FormList }
import ./items { Item }
import ./join_view { SameWord }
import ./pages { Place }
import ./study
import ./wording { say }

pub view WordCard(
  form: Text,
  here: Place? = none,
  takes_focus: Bool = false,
  on.close,
  children: view(),
) {
  live standing = study.standing(form)
  live item = Item.word(study.grouping.word(form))

  fn remove_mark() {
    study.set_standing(form, :new)
    on.close()
  }

  <div class="stack word-card">
    <CardHeader name={form} standing={@standing} on.close={on.close()}/>
    <MeaningField
      meaning={study.meaning(form)}
      takes_focus={takes_focus}
      on.write={study.write_meaning(form, value)}
      on.done={on.close()}
    />
    <div class="row">
      if @standing != :known {
        <button on.click={study.set_standing(form, :known)}>
          <Icon name={icons.check}/>{say(:i_know_it)}
        </button>
      }
      if @standing != :marked {
        <button on.click={study.set_standing(form, :marked)}>
          <Icon name={icons.highlighter}/>{say(:still_learning)}
        </button>
      } else {
        <button class="ghost" on.click={remove_mark()}>
          <Icon name={icons.eraser}/>{say(:remove_mark)}
        </button>
      }
      children()
    </div>
    <NextPractice item={@item}/>
    <FormList form={form}/>
    <SameWord form={form}/>
    <ExampleList item={@item} here={here}/>
  </div>
}
