import test_tabs { css, open_tab }
import ./helpers { link, paste, tap, write_meaning }

with test_tabs

// She may seldom have a connection. test/offline.mjs tries the built site without one.
expect config.offline is some(kept) and kept.routes.has("") and kept.files.has("icon.svg")

test "every screen fits a small phone, in both languages" {
  set_time_limit(120s)
  tab = open_tab("/")
  tab.resize(340, 640)
  expect not tab.overflows_horizontally(css("html"))
  paste(tab, "Long".repeat(15), "Neighbors give up. {"long".repeat(30)} {"=".repeat(90)} ends.")
  address = tab.address()
  write_meaning(tab, 0, "las personas que viven cerca de mi casa")
  link(tab, [1, 2], "rendirse")

  for language in ["en", "es"] {
    for screen in ["/", "/add", "/practice", address, "/words"] {
      tab.visit("{screen}?lang={language}")
      expect (screen, tab.overflows_horizontally(css("html"))) == (screen, false)
    }

    table = tab.bounding_box(css("table"))
    expect table.x + table.width <= 340.0
  }
}

test "the page can be used in Spanish, and keeps her place when she switches" {
  tab = open_tab("/")
  paste(tab, "One", "Rain falls.")
  tab.click("Español")
  expect tab.is_visible("Hay 2 palabras nuevas sin marcar. Contarán como conocidas.")
  tab.click("Terminar esta página")
  tab.click("Mis textos")
  expect tab.texts(css(".totals .known")) == ["2 palabras que sabes"]
  tab.click("English")
  expect tab.texts(css(".totals .known")) == ["2 words you know"]
}

test "a notebook that can't be read is reported" {
  tab = open_tab("/")
  tab.store(:unsent, "notebook", "\{ broken")
  tab.reload()
  expect tab.is_visible(
    "Your saved words could not be read. If you have a copy, open it in My words."
  )
}

test "a mark that can't be saved is reported" {
  tab = open_tab("/")
  paste(tab, "One", "Rain falls.")
  tab.set_storage_full(true)
  tap(tab, 0)
  expect tab.is_visible("Your changes couldn't be saved on this device.")
}

test "tapping and typing at random breaks nothing" {
  set_time_limit(120s)
  tab = open_tab("/")
  paste(tab, "One", "Pick it up. Picks, picked up.")
  link(tab, [0, 2], "recoger")
  tap(tab, each(0, 1, 3))
  tab.run_random_steps(60)
}
