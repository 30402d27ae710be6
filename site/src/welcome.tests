import test_tabs { css, open_tab }
import ./helpers { notes }

test "the welcome's picture shows notes coming back, and leaves her own notebook empty"
    with test_tabs {
  tab = open_tab("/")
  expect notes(tab) == ["canasta", "recoger", "llevar", "recoger", "canasta", "llevar"]
  tab.click("Try four short stories")
  expect tab.texts(css(".totals b")) == ["0", "0"]
}
