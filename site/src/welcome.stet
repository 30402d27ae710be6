// What she sees before she has saved any text.
import icons { Icon }
import ./finder { Finder }
import ./glossary { Glossary }
import ./grouping { Grouping }
import ./notebook { Notebook }
import ./pages { Place }
import ./passage { Passage }
import ./passage_view { PassageView }
import ./shelf
import ./wording { say }

pub view Welcome() {
  live sample = sample_passage()

  <main>
    <div class="stack pitch">
      <h1>{say(:welcome_title)}</h1>
      <p class="lead">{say(:welcome_text)}</p>
      <div class="row">
        <button class="primary" on.click={shelf.add_stories()}>{say(:try_stories)}</button>
        <a class="button" href="/add">{say(:add_text)}</a>
      </div>
      <p class="muted privacy"><Icon name={icons.wifi_off}/>{say(:welcome_privacy)}</p>
    </div>
    <div class="sheet sample" inert>
      <PassageView
        passage={@sample}
        chosen={[]}
        only_sentence={none}
        shows_meanings={true}
        on.tap={}
      />
    </div>
    <ol>
      <li>
        <Icon name={icons.highlighter}/><h2>{say(:step_mark)}</h2><p>{say(:step_mark_text)}</p>
      </li>
      <li>
        <Icon name={icons.repeat}/><h2>{say(:step_return)}</h2><p>{say(:step_return_text)}</p>
      </li>
      <li>
        <Icon name={icons.mountain_snow}/><h2>{say(:step_next)}</h2><p>{say(:step_next_text)}</p>
      </li>
    </ol>
  </main>
}

// The picture is drawn by the real reader, from a notebook that's never saved.
fn sample_passage() -> Passage {
  text = """
    The basket is heavy. Rosa picks it up and carries it down the mountain.

    Last week her brother picked up two baskets, and carried them to the market.
    """
  page = pages.paginate(text)[0]

  grouping = Grouping()
  var notebook = Notebook()
  for (form, meaning) in [("basket", "canasta"), ("carries", "llevar")] {
    notebook.write_meaning(form, meaning)
  }

  name = notebook.link(["picks", "up"], 1)
  notebook.write_phrase_meaning(name, "recoger")
  _ = notebook.finish_page(Place { text_id: "sample", position: 0 }, page)
  Passage(
    page,
    notebook,
    Glossary(notebook.words),
    notebook.meanings.by_word(grouping),
    Finder(notebook.phrases, grouping),
  )
}
