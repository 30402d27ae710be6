// The part of a card that shows where a word or a phrase is used.
import ./examples
import ./items { Item }
import ./pages { Place }
import ./shelf
import ./study
import ./wording { say }

// `here` is the page that she's reading, if there is one.
pub view ExampleList(item: Item, here: Place?) {
  live found = examples.find(item, shelf.all, study.grouping, study.finder, here)

  if @found.is_empty() { return }

  <div class="card-part">
    <h3>
      {say(if here is none { :where_it_appears } else { :where_it_returns })}
    </h3>
    for example in @found {
      number = example.place.position + 1
      <figure>
        <blockquote lang="en" translate="no">
          for i, part in example.parts key i {
            if part.is_wanted { <b>{part.text}</b> } else { {part.text} }
          }
        </blockquote>
        <figcaption>
          <a href="/read/{example.place.text_id}/{number}">
            {say(:example_source(example.title, number))}
          </a>
        </figcaption>
      </figure>
    }
  </div>
}
