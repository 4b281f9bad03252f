import test_tabs { BrowserTab, css, wait }
import ./helpers { expose, figure, open_darkroom }

with test_tabs

const new_sheet_question = "Start a new sheet?"

fn is_asking(tab: BrowserTab) -> Bool {
  wait(40ms)
  tab.count(css("dialog.confirm")) > 0
}

fn is_dry(tab: BrowserTab) -> Bool {
  wait(40ms)
  tab.is_enabled("Expose") and figure(tab, "Exposure") == "0%"
}

test "New sheet asks about a print that's nearly stopped, and it hangs meanwhile" {
  set_time_limit(40m)
  tab = open_darkroom()
  expose(tab)
  tab.click("Develop")
  wait(8s)
  tab.click("Stop bath")
  wait(4s)
  tab.click("New sheet")
  expect is_asking(tab) and tab.is_visible(new_sheet_question) and tab.count(css(".print")) == 0

  wait(5s)
  expect is_asking(tab) and tab.texts(css(".print")) == ["Still 8 s"]
  tab.click("Start a new sheet")
  expect is_dry(tab) and tab.texts(css(".print")) == ["Still 8 s"]
}
