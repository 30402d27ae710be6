import test_tabs { BrowserTab, css, open_tab }
import ./helpers { FakeKeeper, go_to, tap }

const agreed = "This browser has agreed to keep your texts and words."
const warning = "This browser may erase your texts and words, so you should save a copy."

// `paste` loads the page afresh, which would hide a second question.
fn save_and_mark_three(tab: BrowserTab) {
  go_to(tab, "/add")
  tab.type("English text", "Goats climb steep hills.")
  tab.click("Save the text")
  for index in 0..3 { tap(tab, index) }
}

fn advice(tab: BrowserTab) -> List<Text> {
  go_to(tab, "/words")
  tab.texts(css("section .alert"))
}

test "the browser is asked once she has saved something, and never after it has agreed"
    with test_tabs, Keeper = FakeKeeper { is_willing: true } {
  tab = open_tab("/")
  expect advice(tab) == [warning] and Keeper.ask.calls.size == 0
  save_and_mark_three(tab)
  expect advice(tab) == [agreed] and Keeper.ask.calls.size == 1

  tab.reload()
  expect advice(tab) == [agreed] and Keeper.ask.calls.size == 1
  tab.click("Español")
  expect advice(tab) == ["Este navegador aceptó conservar tus textos y tus palabras."]
}

test "a browser that refuses is asked once a load, and she's warned and loses nothing"
    with test_tabs, Keeper = FakeKeeper { is_willing: false } {
  tab = open_tab("/")
  save_and_mark_three(tab)
  expect advice(tab) == [warning] and Keeper.ask.calls.size == 1

  tab.reload()
  expect tab.texts(css("td .name")) == ["climb", "goats", "steep"] and Keeper.ask.calls.size == 2
  tab.click("Español")
  expect advice(tab)
    == ["Este navegador podría borrar tus textos y tus palabras, así que guarda una copia."]
}

test "a text alone, or words alone, are enough to ask for"
    with test_tabs, Keeper = FakeKeeper { is_willing: false } {
  tab = open_tab("/")
  tab.click("Try four short stories")
  expect Keeper.ask.calls.size == 1

  other = open_tab("/", browser: "phone")
  other.store(:unsent, "notebook", `{"words": {"known": ["goat"]}}`)
  expect Keeper.ask.calls.size == 2
}

test "two tabs ask at most once each, and both say that it agreed"
    with test_tabs, Keeper = FakeKeeper { is_willing: true } {
  (first, second) = (open_tab("/"), open_tab("/"))
  save_and_mark_three(first)
  expect advice(first) == [agreed] and advice(second) == [agreed] and Keeper.ask.calls.size <= 2
}

test "a browser that has agreed since the page was loaded isn't asked"
    with test_tabs, Keeper = FakeKeeper { is_willing: true, is_persistent: true } {
  Keeper.has_agreed.answer_next(:no)
  tab = open_tab("/")
  expect advice(tab) == [warning]
  save_and_mark_three(tab)
  expect advice(tab) == [agreed] and Keeper.ask.calls.size == 0
}

test "a browser that had agreed before she saved anything says so"
    with test_tabs, Keeper = FakeKeeper { is_willing: true, is_persistent: true } {
  expect advice(open_tab("/")) == [agreed] and Keeper.ask.calls.size == 0
}
