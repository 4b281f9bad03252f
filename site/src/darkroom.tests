import test_tabs { BrowserTab, becomes_true, css, wait }
import ./helpers {
  advice, captions, color, compare_with, drag, expose, figure, is_paper, look, open_darkroom,
  open_demonstration, overview, reload, saved, shade, units,
}
import ./samples { key_of, store }

with test_tabs

const new_sheet_question = "Start a new sheet?"

fn is_asking(tab: BrowserTab) -> Bool {
  wait(40ms)
  tab.count(css("dialog.confirm")) > 0
}

fn is_dry(tab: BrowserTab) -> Bool {
  wait(40ms)
  tab.is_enabled("Expose") and figure(tab, "Exposure") == "0%"
}

test "New sheet asks about a print that's nearly stopped, which hangs meanwhile and is kept" {
  set_time_limit(40m)
  tab = open_darkroom()
  expose(tab)
  tab.click("Develop")
  wait(8s)
  tab.click("Stop bath")
  wait(4s)
  tab.click("New sheet")
  expect is_asking(tab) and tab.is_visible(new_sheet_question) and tab.count(css(".print")) == 0

  wait(5s)
  expect is_asking(tab) and captions(tab) == ["Still 8 s"]
  tab.click("Start a new sheet")
  expect is_dry(tab) and captions(tab) == ["Still 8 s"]

  before = saved(tab, "Print 1: Still 8 s")
  reload(tab)
  expect captions(tab) == ["Still 8 s"] and before.size > 100_000
  expect saved(tab, "Print 1: Still 8 s") == before
}

test "New sheet only takes a developing print with a yes, and takes an unexposed one at once" {
  set_time_limit(20m)
  tab = open_darkroom()
  expose(tab)
  tab.click("Develop")
  wait(2s)
  tab.press("n")
  expect is_asking(tab)
  tab.press("s")
  tab.click("Keep this sheet")
  darkened = units(tab, "Darkened silver")
  wait(500ms)
  expect units(tab, "Darkened silver") > darkened > 0 and figure(tab, "Stopped") == "0%"
  expect figure(tab, "Developed").ends_with("%")

  tab.press("n")
  tab.click("Start a new sheet")
  expect is_dry(tab) and tab.count(css(".print")) == 0 and figure(tab, "Developed") == "–"

  tab.click("Develop")
  wait(1s)
  expect not is_dry(tab) and figure(tab, "Developed") == "–"
  tab.press("n")
  expect not is_asking(tab) and is_dry(tab)

  // Nor does it ask about paper that has had light but is still dry.
  expose(tab)
  expect figure(tab, "Developed") == "–"
  tab.press("n")
  expect not is_asking(tab) and is_dry(tab)
}

test "New sheet doesn't ask during the demonstration" {
  set_time_limit(10m)
  tab = open_demonstration()
  expect becomes_true(6s, () => advice(tab).starts_with("The developer is soaking in."))
  tab.press("n")
  expect not is_asking(tab) and is_dry(tab)
}

test "a jug that's let go while a question is open stops pouring" {
  set_time_limit(10m)
  tab = open_darkroom()
  for key in ["e", "5"] { tab.press(key) }
  wait(50ms)
  drag(tab, [(70.0, 150.0)])
  tab.press("n")
  expect is_asking(tab)
  tab.pointer_up()
  tab.click("Keep this sheet")
  wait(300ms)
  poured = units(tab, "Fresh developer") + units(tab, "Spent developer")
  wait(300ms)
  expect units(tab, "Fresh developer") + units(tab, "Spent developer") == poured > 0
}

test "the shortcuts do nothing while a question is open, wherever the focus is" {
  set_time_limit(10m)
  tab = open_darkroom()
  tab.press("l")
  wait(40ms)

  // This leaves a toast, which can be reached from a dialog.
  tab.lose_gpu(missing_for: 1s)
  wait(3s)
  tab.click(css("[role=switch]"))
  tab.press("e")
  tab.press_in("Dismiss", "e")
  tab.click("Dismiss")
  tab.press("e")
  for _ in 0..4 {
    for key in ["tab", "e"] { tab.press(key) }
  }

  tab.click("Keep my work")
  expect is_dry(tab)
  tab.press("e")
  expect not is_dry(tab)
}

test "the shortcuts do nothing on the light table, wherever the focus is" {
  set_time_limit(10m)
  tab = open_darkroom()
  for number in 1..=3 { store(tab, number, "Still {number} s") }
  tab.store_file(key_of(4), "damaged".bytes)
  reload(tab)
  tab.click(css("[role=switch]"))
  tab.click("Print 1: Still 1 s")
  compare_with(tab, "Still 2 s Not measured")
  for _ in 0..14 {
    for key in ["d", "tab"] { tab.press(key) }
  }

  // Each of these takes away the button that had the focus.
  tab.click("Dismiss")
  tab.press("d")
  tab.click(css(".label.second button", text: "Take down"))
  tab.click("Take it down")
  tab.press("d")
  wait(300ms)
  expect figure(tab, "Fresh developer") == "0"

  tab.click("Close")
  tab.press("d")
  wait(300ms)
  expect figure(tab, "Fresh developer") != "0"
}

fn is_bare(tab: BrowserTab) -> Bool {
  look(tab)
  overview(tab).all(is_paper)
}

test "Clear asks first when there's a drawing, and only then" {
  set_time_limit(10m)
  tab = open_darkroom()
  tab.click("Draw")
  drag(tab, [(40.0, 108.0), (86.0, 108.0)])
  tab.pointer_up()
  look(tab)
  before = overview(tab)
  expect shade(tab, 63.0, 108.0) < 50 and not is_paper(color(tab, 160.0, 166.0))

  tab.click("Clear")
  tab.click("Keep my drawing")
  expect not is_bare(tab) and overview(tab) == before

  tab.click("Clear")
  tab.click("Clear the paper")
  expect is_bare(tab)

  tab.click("Leaf")
  expect not is_bare(tab)
  tab.click("Clear")
  expect not is_asking(tab) and is_bare(tab)
}

test "a 25th thing replaces nothing, and there's room again once one is dragged off" {
  set_time_limit(20m)
  full = "The paper is full. Drag something off it to make room."
  tab = open_darkroom()
  for _ in 0..18 { tab.press("l") }
  look(tab)
  before = overview(tab)
  expect not tab.is_visible(full)

  for label in ["Key", "Leaf"] {
    tab.click(label)
    look(tab)
    expect overview(tab) == before and tab.is_visible(full)
    tab.click("Dismiss")
  }

  // A leaf may lie over the key, and trail well behind the hand.
  drag(tab, [(160.0, 166.0), (360.0, 166.0)])
  tab.pointer_up()
  tab.click("Key")
  expect not tab.is_visible(full)
  tab.click("Key")
  expect tab.is_visible(full)
}
