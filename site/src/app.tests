import test_tabs { css, open_tab }
import ./helpers { link, paste, tap }

with test_tabs

test "every screen fits a small phone, in both languages" {
  set_time_limit(120s)
  tab = open_tab("/")
  tab.resize(340, 640)
  expect not tab.overflows_horizontally(css("html"))
  paste(tab, "Long".repeat(15), "Neighbors give up. {"long".repeat(30)} {"=".repeat(90)} ends.")
  address = tab.address()
  tap(tab, 0)
  tab.type("My meaning", "las personas que viven cerca de mi casa")
  link(tab, [1, 2], "rendirse")

  for language in ["en", "es"] {
    for screen in ["/", "/add", address, "/words"] {
      tab.visit("{screen}?lang={language}")
      expect (screen, tab.overflows_horizontally(css("html"))) == (screen, false)
    }

    table = tab.bounding_box(css("table"))
    expect table.x + table.width <= 340.0
  }
}

test "the page can be used in Spanish, and keeps her place when she switches" {
  tab = open_tab("/")
  paste(tab, "One", "Rain falls.")
  tab.click("Español")
  expect tab.is_visible("Hay 2 palabras nuevas sin marcar. Contarán como conocidas.")
  tab.click("Terminar esta página")
  tab.click("Mis textos")
  expect tab.texts(css(".totals .known")) == ["2 palabras que sabes"]
  tab.click("English")
  expect tab.texts(css(".totals .known")) == ["2 words you know"]
}
