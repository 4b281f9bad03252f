import random
import test_tabs { BoundingBox, BrowserTab, becomes_true, css, open_blank_tab, open_tab, wait }
import ./helpers {
  advice, captions, click_cell, curve, exposures, figure, labels, readout, is_within, notices,
  open_darkroom, open_demonstration, reload,
}
import ./samples { key_of, measured, old_file, store }

with test_tabs

test "the tutor's print is marked as the tutor's, and doesn't outlast a reload" {
  set_time_limit(40m)
  tab = open_demonstration()
  expect becomes_true(40s, () => not captions(tab).is_empty())
  expect captions(tab) == ["Tutor: Still 20 s"] and exposures(tab) == ["Exposure 100%"]

  // The demonstration goes on to its next sheet while the print is measured.
  developed = figure(tab, "Developed")
  tab.click("Print 1: Tutor: Still 20 s")
  expect labels(tab)[..3] == ["Tutor: Still 20 s", "100%", developed] and developed != "–"
  measures = labels(tab) + readout(tab)
  for key in ["n", "d", "+", "left", "right"] { tab.press(key) }
  tab.click("Compare")
  expect tab.is_visible("There's no other print on the line.")
  expect figure(tab, "Developed") == developed
  expect becomes_true(8s, () => advice(tab).starts_with("The enlarger is on."))
  expect tab.is_checked(css("[role=switch]")) and labels(tab) + readout(tab) == measures
  reload(tab)
  expect captions(tab).is_empty()
}

fn open_with_three_prints() -> BrowserTab {
  tab = open_tab("/")
  for (number, caption) in [(2, "Rocked 9 s"), (3, "Brushed 4 s"), (1, "Still 8 s")] {
    store(tab, number, caption)
  }

  reload(tab)
  tab
}

test "stored prints hang in their order, even without a GPU" {
  tab = open_with_three_prints()
  expect captions(tab) == ["Brushed 4 s", "Rocked 9 s", "Still 8 s"] and notices(tab) == ""
  expect tab.color_at(css(".print:first-child canvas"), 20.0, 20.0).r == 255
}

test "a stored print that can't be read is owned up to and left alone, and the others hang" {
  tab = open_with_three_prints()
  whole = tab.stored_file(key_of(2))?.body else panic("it was stored")
  var changed = copy whole
  changed[whole.size - 20] ^= 1
  for damaged in [changed, whole[..whole.size - 1].list(), []] {
    tab.store_file(key_of(2), damaged)
    reload(tab)
    expect captions(tab) == ["Brushed 4 s", "Still 8 s"]
    expect notices(tab) == "1 stored print couldn't be read."
    expect tab.stored_file(key_of(2))?.body == damaged
  }
}

test "the line shows each exposure, and a print from before there were readings still hangs" {
  set_time_limit(5m)
  tab = open_tab("/")
  tab.store_file(key_of(1), old_file())
  for (number, exposure) in [(2, 25), (3, 300)] {
    store(tab, number, "Rocked 14 s", readings: measured(exposure, (_, _) => (25, 24)))
  }

  reload(tab)
  expect captions(tab) == ["Rocked 14 s", "Rocked 14 s", "Still 8 s"] and notices(tab) == ""
  expect exposures(tab) == ["Exposure 300%", "Exposure 25%", "Not measured"]
  expect tab.stored_file(key_of(1))?.body == old_file()
}

test "a print is unreadable if one byte of its readings is changed, and the others hang" {
  set_time_limit(5m)
  tab = open_with_three_prints()
  store(tab, 2, "Rocked 9 s", readings: measured(100, (_, _) => (77, 33)))
  whole = tab.stored_file(key_of(2))?.body else panic("it was stored")
  for percent in [u8(77), 33] {
    var changed = copy whole
    changed[whole.find_bytes([percent; 99]) else panic("it has readings")] -= 1
    tab.store_file(key_of(2), changed)
    reload(tab)
    expect captions(tab) == ["Brushed 4 s", "Still 8 s"]
    expect notices(tab) == "1 stored print couldn't be read."
  }
}

fn agree_to_take_down(tab: BrowserTab, label: Str) {
  tab.click(label)
  tab.click("Take down")
  tab.click("Take it down")
}

test "Take down asks first, and then removes that print alone, for good" {
  tab = open_with_three_prints()
  tab.click("Print 2: Rocked 9 s")
  tab.click("Take down")
  tab.click("Keep it")
  expect captions(tab).size == 3
  reload(tab)
  expect captions(tab).size == 3

  agree_to_take_down(tab, "Print 2: Rocked 9 s")
  expect captions(tab) == ["Brushed 4 s", "Still 8 s"] and tab.count(css("dialog")) == 0
  reload(tab)
  expect captions(tab) == ["Brushed 4 s", "Still 8 s"]

  tab.store_file(key_of(3), "damaged".bytes)
  reload(tab)
  expect captions(tab) == ["Still 8 s"] and notices(tab) == "1 stored print couldn't be read."
}

test "a tab that still shows a print doesn't bring it back, and can take it down too" {
  (first, second) = (open_with_three_prints(), open_tab("/"))
  agree_to_take_down(first, "Print 2: Rocked 9 s")
  agree_to_take_down(second, "Print 1: Still 8 s")
  reload(first)
  expect captions(first) == ["Brushed 4 s"]
  agree_to_take_down(second, "Print 2: Rocked 9 s")
  expect captions(second) == ["Brushed 4 s"] and notices(second) == ""
}

test "a print can be taken down to make room in a browser that's full" {
  tab = open_with_three_prints()
  tab.set_storage_full(true)
  agree_to_take_down(tab, "Print 3: Brushed 4 s")
  reload(tab)
  expect captions(tab) == ["Rocked 9 s", "Still 8 s"]
}

fn start_a_print(tab: BrowserTab, developing: Duration) {
  tab.press("n")
  tab.press("d")
  wait(developing)
  tab.press("s")
}

fn hangs(tab: BrowserTab, count: Int) -> Bool {
  becomes_true(10s, () => captions(tab).size == count)
}

test "two tabs keep each other's prints, and one that can't be stored hangs with a warning" {
  set_time_limit(40m)
  (first, second) = (open_darkroom(), open_darkroom())
  start_a_print(first, 1100ms)
  start_a_print(second, 2100ms)
  expect hangs(first, 1) and hangs(second, 1)
  second.close()
  reload(first)
  expect captions(first) == ["Still 2 s", "Still 1 s"] and notices(first) == ""

  first.set_storage_full(true)
  start_a_print(first, 100ms)
  expect hangs(first, 3) and captions(first) == ["Hardly developed", "Still 2 s", "Still 1 s"]
  expect notices(first)
    .contains("couldn't store “Hardly developed”, so it won't be kept. Open it and save it.")

  // It can still be measured. This sheet had no light.
  first.click("Print 3: Hardly developed")
  expect labels(first) == ["Hardly developed", "0%", "–", "–"]
  expect readout(first) == ["(120, 88)", "0 / 0"]
  for which in [".light", ".silver"] { expect curve(first, which) == List.filled(240, 0) }
  reload(first)
  expect captions(first) == ["Still 2 s", "Still 1 s"]
}

test "a print is the newest after a reload, even if the clock has been set back" {
  set_time_limit(20m)
  tab = open_darkroom()
  store(tab, 1, "Still 8 s")
  reload(tab)
  start_a_print(tab, 100ms)
  expect hangs(tab, 2)
  reload(tab)
  expect captions(tab) == ["Hardly developed", "Still 8 s"] and tab.browser_messages().is_empty()
  expect exposures(tab) == ["Exposure 0%", "Not measured"]
}

test "a print's readings are its finished sheet's, after New sheet, a lost GPU and a reload" {
  set_time_limit(40m)
  tab = open_darkroom()
  tab.press("e")
  wait(500ms)
  tab.press("d")
  wait(3s)
  tab.press("s")
  expect becomes_true(10s, () => advice(tab).starts_with("The stop bath has reached everywhere"))
  (exposure, developed) = (figure(tab, "Exposure"), figure(tab, "Developed"))
  tab.press("n")
  expect hangs(tab, 1)
  wait(40ms)
  expect figure(tab, "Developed") == "–" and exposures(tab) == ["Exposure {exposure}"]

  tab.click(css(".print"))
  expect labels(tab)[1..3] == [exposure, developed] and developed != "0%" and developed != "–"
  click_cell(tab, "first", 54, 131)
  light = curve(tab, ".light")
  expect light[19..=34] == List.filled(16, 0) and 24 <= light[54] <= 27
  measures = (labels(tab), readout(tab), light, curve(tab, ".silver"))
  for interruption in ["lost GPU", "reload"] {
    tab.click("Close")
    if interruption == "reload" { reload(tab) } else { tab.lose_gpu(missing_for: 1m) }
    tab.click(css(".print"))
    click_cell(tab, "first", 54, 131)
    expect (labels(tab), readout(tab), curve(tab, ".light"), curve(tab, ".silver")) == measures
  }
}

// ## Seeing every print

const long_caption = "Still 12 s · Rocked 10 s · Brushed 10 s"

// The oldest comes first in `texts`.
fn open_with_prints(texts: [Text], width: Int, height: Int) -> BrowserTab {
  tab = open_tab("/")
  tab.resize(width, height)
  for k, caption in texts { store(tab, k + 1, caption) }
  reload(tab)
  expect captions(tab) == texts.reversed()
  tab
}

fn short_captions(count: Int) -> List<Text> { List.filled_by(count, k => "Still {k + 1} s") }

// The newest is at place 1.
fn print_at(place: Int) -> Text { ".print:nth-child({place})" }

// No picture, caption or exposure lies over another.
fn are_apart(tab: BrowserTab) -> Bool {
  boxes = tab.bounding_boxes(css(".print canvas, .print small"))
  every later in 0..boxes.size {
    every earlier in 0..later { not boxes[earlier].overlaps(boxes[later]) }
  }
}

// Nothing that holds this part of the line cuts any of it off.
fn shows(tab: BrowserTab, part: Str) -> Bool {
  [".prints", "aside", "main"].all(holder => is_within(tab, part, holder))
}

fn shows_whole(tab: BrowserTab, print: Str) -> Bool {
  ["canvas", ".caption", ".exposure"].all(part => shows(tab, "{print} {part}"))
}

// Turns the wheel until this part of the line is at the top, unless it shows already. A small
// window scrolls the whole panel, and a large one only the prints.
fn wheel_to(tab: BrowserTab, part: Str) {
  if shows(tab, part) { return }
  holder = css(if is_within(tab, ".prints", "aside") { ".prints" } else { "aside" })
  tab.scroll_by(holder, 0.0, tab.bounding_box(css(part)).y - tab.bounding_box(holder).y)
}

test "prints that don't all fit keep apart, and the wheel brings each into view" {
  set_time_limit(5m)
  (count, width, height) = each((7, 1280, 800), (5, 1000, 680), (9, 1920, 1080))
  tab = open_with_prints(short_captions(count), width, height)
  expect are_apart(tab)
  for place in 1..=count {
    wheel_to(tab, print_at(place))
    expect shows_whole(tab, print_at(place))
  }
}

// A scrollbar is no more than 17 pixels wide, which at least two prints share.
fn is_as_large(picture: BoundingBox, alone: BoundingBox) -> Bool {
  (picture.width - alone.width).abs() <= 8.5 and (picture.height - alone.height).abs() <= 6.5
}

test "thirty prints are as large as one, and the oldest can be opened without moving the tray" {
  set_time_limit(5m)
  alone = open_with_prints(short_captions(1), 1280, 800).bounding_box(css(".print canvas"))
  tab = open_with_prints(short_captions(30), 1280, 800)
  expect are_apart(tab)
  expect tab.bounding_boxes(css(".print canvas")).all(picture => is_as_large(picture, alone))

  tray = tab.bounding_boxes(css("#stage, #bench"))
  expect not shows_whole(tab, print_at(30))
  tab.scroll_by(css(".prints"), 0.0, 9000.0)
  expect shows_whole(tab, print_at(30)) and tab.bounding_boxes(css("#stage, #bench")) == tray
  tab.click(css(print_at(30)))
  expect tab.texts(css(".label .caption")) == ["Still 1 s"]
}

test "long captions show whole, and Tab brings each print into view" {
  set_time_limit(5m)
  texts = List.filled_by(12, k => if k % 2 == 0 { Text(long_caption) } else { "Still {k} s" })
  tab = open_with_prints(texts, 1280, 800)
  expect are_apart(tab) and not tab.overflows_horizontally(css(".prints, .print, .print small"))
  tray = tab.bounding_box(css("#stage"))
  tab.focus(css("[role=switch]"))
  for place in 1..=12 {
    tab.press("tab")
    expect tab.is_focused(css(print_at(place))) and shows_whole(tab, print_at(place))
  }

  expect tab.bounding_box(css("#stage")) == tray
}

test "thirty prints, the tools and New sheet can all be reached as the window changes" {
  set_time_limit(5m)
  tab = open_with_prints(short_captions(30), 1280, 800)
  for (width, height) in [(1280, 800), (390, 760), (760, 390), (1280, 800)] {
    tab.resize(width, height)
    expect are_apart(tab)
    wheel_to(tab, print_at(30))
    expect shows_whole(tab, print_at(30))
    for end in ["first", "last"] { expect is_within(tab, ".group:{end}-child", "main") }
    tab.scroll_by(css("aside"), 0.0, -9000.0)
    expect is_within(tab, "[aria-label='New sheet']", "aside") and is_within(tab, "aside", "main")
  }
}

test "a finger scrolls to the oldest print, without moving the tray" {
  set_time_limit(5m)
  (width, height) = each((1280, 800), (390, 760))
  tab = open_blank_tab()
  tab.add_touch_screen()
  tab.resize(width, height)
  tab.visit("/")
  for k, caption in short_captions(12) { store(tab, k + 1, caption) }
  reload(tab)
  (tray, bottom) = (tab.bounding_box(css("#stage")), tab.bounding_box(css("aside")).height - 10.0)
  expect not shows_whole(tab, print_at(12))
  for _ in 0..4 {
    tab.finger_down(css("aside"), 60.0, bottom)
    tab.finger_move(css("aside"), 60.0, bottom - 280.0)
    tab.finger_up()
  }

  expect are_apart(tab) and shows_whole(tab, print_at(12))
  expect tab.bounding_box(css("#stage")) == tray
}

// Windows of many shapes, with the ends of the range and both sides of where the layout changes.
fn windows(edit rng: random.Rng) -> List<(Int, Int)> {
  edges: List<(Int, Int)> = [
    (320, 340), (560, 561), (561, 560), (600, 561), (1507, 561), (1476, 340),
    (602, 601), (1507, 601), (1600, 601), (1200, 601), (1200, 600),
  ]
  edges + List.filled_by(12, _ => (320 + rng.below(2241), 340 + rng.below(1101)))
}

test "any number of prints hang apart, at full size and within reach, in any window" {
  set_time_limit(10m)
  count = each(2, 4, 11, 41)
  var rng = random.new(count)
  texts = ["Still 8 s", "Hardly developed", long_caption, "Tutor: {long_caption}"]
  tab = open_with_prints(List.filled_by(count, _ => texts[rng.below(texts.size)]), 1280, 800)
  other = open_tab("/", browser: "other")
  store(other, 1, "Still 8 s")
  reload(other)

  for (width, height) in windows(edit rng) {
    for resized in [tab, other] { resized.resize(width, height) }
    alone = other.bounding_box(css(".print canvas"))
    expect tab.bounding_boxes(css(".print canvas")).all(picture => is_as_large(picture, alone))
    expect are_apart(tab) and not tab.overflows_horizontally(css(".prints, .print, .print small"))

    (tray, panel) = (tab.bounding_box(css("#stage")), tab.bounding_box(css("aside")))
    for place in [count, 1 + rng.below(count), 1] {
      print = print_at(place)
      wheel_to(tab, print)

      // In a window that's both narrow and short, the panel can be lower than one print.
      expect shows_whole(tab, print) or panel.height < tab.bounding_box(css(print)).height
      for words in [".caption", ".exposure"] {
        wheel_to(tab, "{print} {words}")
        expect shows(tab, "{print} {words}")
      }
    }

    expect tab.bounding_box(css("#stage")) == tray
  }
}
