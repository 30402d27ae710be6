// Steps that the page tests share.
import test_tabs { BrowserTab }

pub fn paste(tab: BrowserTab, title: Str, body: Str) {
  tab.visit("/add")
  tab.type("English text", body)
  tab.type("Title (optional)", title)
  tab.click("Save the text")
}
