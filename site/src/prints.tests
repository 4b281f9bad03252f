import codec
import test_tabs { BrowserTab, becomes_true, css, open_tab, wait }
import ./helpers { captions, open_darkroom, open_demonstration, reload }

with test_tabs

test "the tutor's print is marked as the tutor's, and doesn't outlast a reload" {
  set_time_limit(40m)
  tab = open_demonstration()
  expect becomes_true(40s, () => not captions(tab).is_empty())
  expect captions(tab) == ["Tutor: Still 20 s"]
  reload(tab)
  expect captions(tab).is_empty()
}

// One red pixel.
const red_png =
  "iVBORw0KGgoAAAANSUhEUgAAAAEAAAABCAIAAACQd1PeAAAADElEQVR4nGP4z8AAAAMBAQDJ/pLvAAAAAElFTkSuQmCC"

// These keys are from the year 2100, as if the clock had been set back since.
fn key_of(number: Int) -> Text { "prints/03bb2cc3-d800-7000-8000-{number.zero_pad(12)}" }

fn store(tab: BrowserTab, number: Int, caption: Str) {
  png = codec.from_base64(red_png) else panic("it's base64")
  tab.store_file(key_of(number), Entry { caption, png }.packed())
}

fn open_with_three_prints() -> BrowserTab {
  tab = open_tab("/")
  for (number, caption) in [(2, "Rocked 9 s"), (3, "Brushed 4 s"), (1, "Still 8 s")] {
    store(tab, number, caption)
  }

  reload(tab)
  tab
}

fn notices(tab: BrowserTab) -> Text { tab.texts(css(".toast")).join(" ").replace(" ×", "") }

test "stored prints hang in their order, even without a GPU" {
  tab = open_with_three_prints()
  expect captions(tab) == ["Brushed 4 s", "Rocked 9 s", "Still 8 s"] and notices(tab) == ""
  expect tab.color_at(css(".print:first-child canvas"), 20.0, 20.0).r == 255
}

test "a stored print that can't be read is owned up to and left alone, and the others hang" {
  tab = open_with_three_prints()
  whole = tab.stored_file(key_of(2))?.body else panic("it was stored")
  var changed = copy whole
  changed[whole.size - 20] ^= 1
  for damaged in [changed, whole[..whole.size - 1].list(), []] {
    tab.store_file(key_of(2), damaged)
    reload(tab)
    expect captions(tab) == ["Brushed 4 s", "Still 8 s"]
    expect notices(tab) == "1 stored print couldn't be read."
    expect tab.stored_file(key_of(2))?.body == damaged
  }
}

fn agree_to_take_down(tab: BrowserTab, label: Str) {
  tab.click(label)
  tab.click("Take down")
  tab.click("Take it down")
}

test "Take down asks first, and then removes that print alone, for good" {
  tab = open_with_three_prints()
  tab.click("Print 2: Rocked 9 s")
  tab.click("Take down")
  tab.click("Keep it")
  expect captions(tab).size == 3
  reload(tab)
  expect captions(tab).size == 3

  agree_to_take_down(tab, "Print 2: Rocked 9 s")
  expect captions(tab) == ["Brushed 4 s", "Still 8 s"] and tab.count(css("dialog")) == 0
  reload(tab)
  expect captions(tab) == ["Brushed 4 s", "Still 8 s"]

  tab.store_file(key_of(3), "damaged".bytes)
  reload(tab)
  expect captions(tab) == ["Still 8 s"] and notices(tab) == "1 stored print couldn't be read."
}

test "a tab that still shows a print doesn't bring it back, and can take it down too" {
  (first, second) = (open_with_three_prints(), open_tab("/"))
  agree_to_take_down(first, "Print 2: Rocked 9 s")
  agree_to_take_down(second, "Print 1: Still 8 s")
  reload(first)
  expect captions(first) == ["Brushed 4 s"]
  agree_to_take_down(second, "Print 2: Rocked 9 s")
  expect captions(second) == ["Brushed 4 s"] and notices(second) == ""
}

test "a print can be taken down to make room in a browser that's full" {
  tab = open_with_three_prints()
  tab.set_storage_full(true)
  agree_to_take_down(tab, "Print 3: Brushed 4 s")
  reload(tab)
  expect captions(tab) == ["Rocked 9 s", "Still 8 s"]
}

fn start_a_print(tab: BrowserTab, developing: Duration) {
  tab.press("n")
  tab.press("d")
  wait(developing)
  tab.press("s")
}

fn hangs(tab: BrowserTab, count: Int) -> Bool {
  becomes_true(10s, () => captions(tab).size == count)
}

test "two tabs keep each other's prints, and one that can't be stored hangs with a warning" {
  set_time_limit(40m)
  (first, second) = (open_darkroom(), open_darkroom())
  start_a_print(first, 1100ms)
  start_a_print(second, 2100ms)
  expect hangs(first, 1) and hangs(second, 1)
  second.close()
  reload(first)
  expect captions(first) == ["Still 2 s", "Still 1 s"] and notices(first) == ""

  first.set_storage_full(true)
  start_a_print(first, 100ms)
  expect hangs(first, 3) and captions(first) == ["Hardly developed", "Still 2 s", "Still 1 s"]
  expect notices(first)
    .contains("couldn't store “Hardly developed”, so it won't be kept. Enlarge it and save it.")
  reload(first)
  expect captions(first) == ["Still 2 s", "Still 1 s"]
}

test "a print is the newest after a reload, even if the clock has been set back" {
  set_time_limit(20m)
  tab = open_darkroom()
  store(tab, 1, "Still 8 s")
  reload(tab)
  start_a_print(tab, 100ms)
  expect hangs(tab, 2)
  reload(tab)
  expect captions(tab) == ["Hardly developed", "Still 8 s"] and tab.browser_messages().is_empty()
}
