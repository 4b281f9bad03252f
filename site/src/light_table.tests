import test_tabs { BrowserTab, becomes_true, css, open_blank_tab, wait }
import ./helpers {
  captions, click_cell, compare_with, curve, in_viewer, is_within, labels, notices, readout, reload,
}
import ./samples { key_of, measured, old_file, red_png, store }

with test_tabs

// The samples had light everywhere but at the border and under a key, which covers columns 19 to 34
// below row 120. Each cell's silver differs from that of the cells around it.
fn is_lit(x: Int, y: Int) -> Bool {
  6 <= x < 234 and 6 <= y < 170 and not (19 <= x <= 34 and y > 120)
}

fn still_at(x: Int, y: Int) -> (Int, Int) {
  if is_lit(x, y) { (100, 30 + (x + 7 * y) % 41) } else { (0, 0) }
}

fn rocked_at(x: Int, y: Int) -> (Int, Int) {
  if is_lit(x, y) { (100, 96 + (x + 2 * y) % 5) } else { (0, 0) }
}

fn thin_at(x: Int, y: Int) -> (Int, Int) {
  if is_lit(x, y) { (25, 24 + (x + y) % 2) } else { (0, 0) }
}

const old_print = "Print 1: Still 8 s"
const still = "Print 2: Still 16 s"
const rocked = "Print 3: Rocked 15 s"

// There's no GPU in these tabs.
fn open_line(has_touch: Bool = false) -> BrowserTab {
  tab = open_blank_tab()
  if has_touch { tab.add_touch_screen() }
  tab.visit("/")
  tab.store_file(key_of(1), old_file())
  store(tab, 2, "Still 16 s", readings: measured(100, still_at))
  store(tab, 3, "Rocked 15 s", readings: measured(100, rocked_at))
  store(tab, 4, "Rocked 15 s", readings: measured(25, thin_at))
  reload(tab)
  tab
}

fn open_still_and_rocked() -> BrowserTab {
  tab = open_line()
  tab.click(still)
  compare_with(tab, "Rocked 15 s Exposure 100%")
  tab
}

const still_label: List<Text> = ["Still 16 s", "100%", "50%", "30 to 70"]
const rocked_label: List<Text> = ["Rocked 15 s", "100%", "98%", "96 to 100"]
const thin_label: List<Text> = ["Rocked 15 s", "25%", "98%", "24 to 25"]

fn button_of(place: Str, name: Str) -> Text { css(".label.{place} button", text: name) }

fn take_down(tab: BrowserTab, place: Str) {
  tab.click(button_of(place, "Take down"))
  tab.click("Take it down")
}

// ## Comparing

test "Compare offers every other print, and the second can be changed or put away" {
  set_time_limit(5m)
  tab = open_line()
  tab.click(still)
  expect labels(tab) == still_label
  expect tab.texts(css(".label dt")) == ["Exposure", "Developed", "Open paper"]
  tab.click("Compare")
  expect tab.texts(css(".choices button"))
    == ["Rocked 15 s Exposure 25%", "Rocked 15 s Exposure 100%", "Still 8 s Not measured"]
  expect tab.count(css(".choices img")) == 3
  tab.press("escape")

  compare_with(tab, "Rocked 15 s Exposure 100%")
  expect labels(tab) == still_label + rocked_label
  compare_with(tab, "Rocked 15 s Exposure 25%")
  expect labels(tab) == still_label + thin_label
  tab.click("Put away")
  expect labels(tab) == still_label and tab.is_focused("Compare") and captions(tab).size == 4
}

test "Compare says so when there's no other print" {
  set_time_limit(5m)
  tab = open_blank_tab()
  tab.visit("/")
  store(tab, 1, "Hardly developed", readings: measured(0, (_, _) => (0, 0)))
  reload(tab)
  tab.click("Print 1: Hardly developed")
  expect labels(tab) == ["Hardly developed", "0%", "–", "–"]
    and readout(tab) == ["(120, 88)", "0 / 0"]
  tab.click("Compare")
  expect tab.texts(css(".choices")) == ["There's no other print on the line."]
}

test "an old print is compared and saved, and the table closes when its last print is taken down" {
  set_time_limit(5m)
  tab = open_line()
  tab.click(old_print)
  compare_with(tab, "Still 16 s Exposure 100%")
  expect labels(tab) == ["Still 8 s", "Not measured"] + still_label
  expect readout(tab) == ["(120, 88)", "Not measured", "100 / 69"]
  expect tab.count(css(".plot .first")) == 0 and curve(tab, ".second .silver")[120] == 69
  expect tab.texts(css(".legend li")) == ["B silver", "B light"]

  for place in ["first", "second"] { tab.click(button_of(place, "Save")) }
  expect becomes_true(5s, () => tab.downloads().size == 2)
  expect tab.downloads().map(file => file.name) == ["photogram-1.png", "photogram-2.png"]
  expect tab.downloads().all(file => file.body == red_png())

  take_down(tab, "first")
  expect labels(tab) == still_label and tab.stored_file(key_of(2)) is not none
  take_down(tab, "first")
  expect tab.count(css("dialog")) == 0 and captions(tab) == ["Rocked 15 s", "Rocked 15 s"]
  expect tab.stored_file(key_of(1)) is none and tab.stored_file(key_of(2)) is none
}

test "taking down the second print leaves the first, and comparing changes no stored print" {
  set_time_limit(5m)
  tab = open_line()
  others = [1, 2, 4].map(number => tab.stored_file(key_of(number)))
  tab.click(still)
  for choice in [
    "Still 8 s Not measured",
    "Rocked 15 s Exposure 25%",
    "Rocked 15 s Exposure 100%",
  ] {
    compare_with(tab, choice)
  }

  take_down(tab, "second")
  expect labels(tab) == still_label and tab.stored_file(key_of(3)) is none
  reload(tab)
  expect [1, 2, 4].map(number => tab.stored_file(key_of(number))) == others and notices(tab) == ""
}

// ## Zooming

fn viewer(place: Str) -> Text { css(".laid.{place} .viewer") }

// How far a print is zoomed, and the cell at its frame's top left corner.
fn framing(tab: BrowserTab, place: Str) -> (Int, Int, Int) {
  (frame, paper) = (tab.bounding_box(viewer(place)), tab.bounding_box(css(".laid.{place} canvas")))
  (
    nearest(paper.width / frame.width),
    nearest((frame.x - paper.x) / paper.width * 240.0),
    nearest((frame.y - paper.y) / paper.height * 176.0),
  )
}

fn nearest(number: F64) -> Int { number.round().to_int() else panic("it isn't a number") }

fn both_show(tab: BrowserTab, part: (Int, Int, Int)) -> Bool {
  framing(tab, "first") == part and framing(tab, "second") == part
}

// Drags from the middle of the frame, by these shares of its size.
fn drag_by(tab: BrowserTab, place: Str, right: F64, down: F64) {
  frame = tab.bounding_box(viewer(place))
  tab.point_at(viewer(place), frame.width / 2.0, frame.height / 2.0)
  tab.pointer_down()
  tab.point_at(viewer(place), frame.width * (0.5 + right), frame.height * (0.5 + down))
  tab.pointer_up()
}

test "zooming or panning either print does the same to both" {
  set_time_limit(5m)
  tab = open_still_and_rocked()
  expect both_show(tab, (1, 0, 0))
  tab.double_click(viewer("second"))
  expect both_show(tab, (2, 60, 44))
  drag_by(tab, "first", 0.25, -0.25)
  expect both_show(tab, (2, 30, 66))
  tab.scroll_by(viewer("second"), -9000.0, 9000.0)
  expect both_show(tab, (2, 0, 88))
  compare_with(tab, "Still 8 s Not measured")
  expect both_show(tab, (2, 0, 88))
  tab.press_in(viewer("second"), "0")
  expect both_show(tab, (1, 0, 0))

  frame = tab.bounding_box(viewer("first"))
  for (finger, x) in [(1, 0.4), (2, 0.6)] {
    tab.finger_down(viewer("first"), frame.width * x, frame.height / 2.0, finger: finger)
  }

  tab.finger_move(viewer("first"), frame.width * 0.3, frame.height / 2.0)
  tab.finger_move(viewer("first"), frame.width * 0.7, frame.height / 2.0, finger: 2)
  expect both_show(tab, (2, 60, 44))
}

// ## The spot

// Each print has a ring, and it's on this cell.
fn is_marked(tab: BrowserTab, x: Int, y: Int) -> Bool {
  ["first", "second"].all(place => {
    (frame, ring) = (tab.bounding_box(viewer(place)), tab.bounding_box(css(".laid.{place} .spot")))
    (left, top) = in_viewer(tab, place, x, y)
    0.0 <= left <= frame.width
      and 0.0 <= top <= frame.height
      and (ring.x + ring.width / 2.0 - frame.x - left).abs() < 0.5
      and (ring.y + ring.height / 2.0 - frame.y - top).abs() < 0.5
  })
}

// What the readout should say of Still and Rocked.
fn readout_at(x: Int, y: Int) -> List<Text> {
  ["({x}, {y})"] + [still_at(x, y), rocked_at(x, y)].map(((light, silver)) => "{light} / {silver}")
}

test "a click moves the spot, which stays when the second print changes, until the table closes" {
  set_time_limit(5m)
  tab = open_still_and_rocked()
  expect readout(tab) == ["(120, 88)", "100 / 69", "100 / 97"] and is_marked(tab, 120, 88)
  for (x, y) in [(0, 0), (239, 175), (25, 131), (6, 169), (233, 6), (200, 85)] {
    click_cell(tab, if x % 2 == 0 { "first" } else { "second" }, x, y)
    expect readout(tab) == readout_at(x, y) and is_marked(tab, x, y)
  }

  compare_with(tab, "Rocked 15 s Exposure 25%")
  expect readout(tab) == ["(200, 85)", "100 / 46", "25 / 25"] and is_marked(tab, 200, 85)
  take_down(tab, "first")
  expect readout(tab) == ["(200, 85)", "25 / 25"]
  tab.click("Close")
  tab.click(rocked)
  expect readout(tab) == ["(120, 88)", "100 / 97"]
}

test "panning leaves the spot, and a click finds its cell at any zoom" {
  set_time_limit(5m)
  tab = open_still_and_rocked()
  for _ in 0..2 { tab.click("Zoom in") }
  expect framing(tab, "second").0 == 4 and is_marked(tab, 120, 88)
  for (right, down) in [(0.45, -0.4), (0.45, -0.4), (0.45, 0.0)] {
    drag_by(tab, "first", right, down)
  }

  expect both_show(tab, (4, 9, 102)) and readout(tab) == readout_at(120, 88)
  expect tab.count(css(".spot")) == 0

  click_cell(tab, "second", 36, 131)
  expect readout(tab) == readout_at(36, 131) and is_marked(tab, 36, 131)
  tab.click("Zoom in")
  click_cell(tab, "first", 35, 130)
  expect readout(tab) == readout_at(35, 130) and framing(tab, "first").0 == 8
}

test "a drag that ends where it began isn't a click" {
  set_time_limit(5m)
  tab = open_still_and_rocked()
  tab.point_at(viewer("first"), 50.0, 50.0)
  tab.pointer_down()
  for x in [150.0, 50.0] { tab.point_at(viewer("first"), x, 50.0) }
  tab.pointer_up()
  expect readout(tab) == readout_at(120, 88)
}

fn press_times(tab: BrowserTab, keys: [(Str, Int)]) {
  for (key, times) in keys {
    for _ in 0..times { tab.press(key) }
  }
}

test "the keyboard alone opens two prints, and takes the spot to the corners, keeping it in view" {
  set_time_limit(5m)
  tab = open_line()
  tab.press_in(still, "enter")
  expect tab.is_focused(viewer("first"))
  press_times(tab, [("shift+tab", 2), ("enter", 1), ("down", 1), ("enter", 1), ("tab", 3)])
  expect labels(tab) == still_label + rocked_label and tab.is_focused(viewer("second"))
  while framing(tab, "first").0 < 4 { tab.press("+") }

  press_times(tab, [("shift+left", 8), ("left", 4), ("shift+down", 4), ("down", 3)])
  expect readout(tab) == readout_at(36, 131) and is_marked(tab, 36, 131)
  before = framing(tab, "first")
  tab.press("alt+right")
  expect framing(tab, "first").1 > before.1 and readout(tab) == readout_at(36, 131)

  press_times(tab, [("shift+left", 4), ("shift+up", 14), ("left", 1), ("up", 1)])
  expect readout(tab) == ["(0, 0)", "0 / 0", "0 / 0"] and is_marked(tab, 0, 0)
  press_times(tab, [("shift+right", 24), ("shift+down", 18), ("right", 1), ("down", 1)])
  expect readout(tab) == ["(239, 175)", "0 / 0", "0 / 0"] and is_marked(tab, 239, 175)
  tab.press("escape")
  expect tab.count(css("dialog")) == 0 and tab.is_focused(still)
}

// ## The graph

fn draws(tab: BrowserTab, place: Str, readings: [(Int, Int)]) -> Bool {
  curve(tab, ".{place} .light") == readings.map(it => it.0)
    and curve(tab, ".{place} .silver") == readings.map(it => it.1)
}

// The middle of a part of the plot, as a cell along it and a height.
fn plotted(tab: BrowserTab, part: Str, length: F64) -> (Int, Int) {
  (plot, box) = (tab.bounding_box(css(".plot")), tab.bounding_box(css(".plot {part}")))
  (
    nearest((box.x + box.width / 2.0 - plot.x) / plot.width * length - 0.5),
    nearest(100.0 - (box.y + box.height / 2.0 - plot.y) / plot.height * 100.0),
  )
}

// Each print shows one line, which crosses it through the spot.
fn show_line(tab: BrowserTab, track: Track) -> Bool {
  ["first", "second"].all(place => {
    (frame, line) = (tab.bounding_box(viewer(place)), tab.bounding_box(css(".laid.{place} .track")))
    line.overlaps(tab.bounding_box(css(".laid.{place} .spot")))
      and if track is :row { line.width == frame.width } else { line.height == frame.height }
  })
}

test "the graph follows the spot's row or column, and marks the spot" {
  set_time_limit(5m)
  tab = open_still_and_rocked()
  click_cell(tab, "first", 36, 131)
  expect tab.texts(css(".graph .ends span")) == ["0", "Row 131", "239"] and show_line(tab, :row)
  expect draws(tab, "first", List.filled_by(240, x => still_at(x, 131)))
  expect draws(tab, "second", List.filled_by(240, x => rocked_at(x, 131)))
  expect tab.attribute(css(".plot .mark"), "x1") == "36"
  expect plotted(tab, ".first .dot", 240.0) == (36, 40)

  tab.click("Column")
  expect tab.texts(css(".graph .ends span")) == ["0", "Column 36", "175"]
    and show_line(tab, :column)
  expect draws(tab, "first", List.filled_by(176, y => still_at(36, y)))
  expect draws(tab, "second", List.filled_by(176, y => rocked_at(36, y)))
  expect tab.attribute(css(".plot .mark"), "x1") == "131"
  expect plotted(tab, ".first .dot", 176.0) == (131, 40)
  expect plotted(tab, ".second .dot", 176.0) == (131, 99)
  expect readout(tab) == ["(36, 131)", "100 / 40", "100 / 99"]
}

// ## Seeing it all

const long_caption = "Tutor: Still 12 s · Rocked 10 s · Brushed 10 s"

fn open_two_in(width: Int, height: Int, has_touch: Bool) -> BrowserTab {
  tab = open_line(has_touch: has_touch)
  store(tab, 5, long_caption, readings: measured(300, rocked_at))
  reload(tab)
  tab.click(still)
  compare_with(tab, "{long_caption} Exposure 300%")
  tab.resize(width, height)
  tab.scroll_by(css(".light-table"), 0.0, -9000.0)
  tab
}

// Each is wholly inside the table, which is inside the window, and none covers another.
fn all_show(tab: BrowserTab, parts: Str) -> Bool {
  (holder, boxes) = (tab.bounding_box(css(".light-table")), tab.bounding_boxes(css(parts)))
  is_within(tab, ".light-table", "main")
    and not tab.overflows_horizontally(css(".light-table, .label, .readout, .graph"))
    and boxes.all(box => holder.y <= box.y and box.y + box.height <= holder.y + holder.height)
    and every later in 0..boxes.size {
      every earlier in 0..later { not boxes[earlier].overlaps(boxes[later]) }
    }
}

fn are_the_same_size(tab: BrowserTab) -> Bool {
  (first, second) = (tab.bounding_box(viewer("first")), tab.bounding_box(viewer("second")))
  (first.width - second.width).abs() < 0.1
    and (first.height - second.height).abs() < 0.1
    and (first.width / first.height - 240.0 / 176.0).abs() < 0.001
}

test "a large window shows everything on the table at once" {
  set_time_limit(5m)
  tab = open_two_in(1280, 800, each(false, true))
  everything = ".viewer, .readout p, .label h3, .label dl, .plot, .legend, .graph .ends, .notes, .light-table button"
  for (width, height) in [(1280, 800), (1366, 680), (1920, 1080)] {
    tab.resize(width, height)
    expect all_show(tab, everything) and are_the_same_size(tab)
  }

  tab.click("Put away")
  for (width, height) in [(1280, 800), (1000, 990), (1920, 1080)] {
    tab.resize(width, height)
    expect all_show(tab, everything)
  }
}

test "a phone shows both pictures and the readings, a tap moves the spot, and the rest scrolls" {
  set_time_limit(5m)
  (width, height) = each((390, 760), (760, 390), (320, 568))
  tab = open_two_in(width, height, true)
  expect all_show(tab, ".viewer, .readout p, .light-table > header button, .light-table h2")
    and are_the_same_size(tab)

  expect not tab.overflows_horizontally(css(".light-table > header > *"))

  (left, top) = in_viewer(tab, "second", 36, 131)
  tab.finger_down(viewer("second"), left, top)
  tab.finger_up()
  expect readout(tab) == readout_at(36, 131) and is_marked(tab, 36, 131)

  // A finger that slides up a print scrolls the table, and leaves the spot.
  before = tab.bounding_box(css(".readout")).y
  tab.finger_down(viewer("second"), left, top)
  tab.finger_move(viewer("second"), left, top - 100.0)
  tab.finger_up()
  expect tab.bounding_box(css(".readout")).y < before and readout(tab) == readout_at(36, 131)

  for part in [".label.first", ".label.second", ".graph", ".notes"] {
    below = tab.bounding_box(css(part)).y - tab.bounding_box(css(".light-table")).y
    tab.scroll_by(css(".light-table"), 0.0, below - 10.0)
    expect all_show(tab, part)
  }
}

test "any of forty prints can be picked to compare, on a phone too" {
  set_time_limit(5m)
  (width, height) = each((1280, 800), (390, 760), (760, 390))
  tab = open_line()
  for number in 5..=40 { store(tab, number, long_caption) }
  reload(tab)
  tab.resize(width, height)
  tab.click(still)
  tab.click("Compare")
  expect tab.count(css(".choices button")) == 39 and is_within(tab, ".choices", "main")
  tab.press("end")
  expect is_within(tab, ".choices button:last-of-type", ".choices")
  tab.press("enter")
  expect labels(tab) == still_label + ["Still 8 s", "Not measured"]
}
