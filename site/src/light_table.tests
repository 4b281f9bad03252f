import test_tabs { BrowserTab, becomes_true, css, open_blank_tab }
import ./helpers { captions, notices, reload }
import ./samples { key_of, measured, old_file, red_png, store }

with test_tabs

// The samples had light everywhere but at the border and under a key, which covers columns 19 to 34
// below row 120. Each cell's silver differs from that of the cells around it.
fn is_lit(x: Int, y: Int) -> Bool {
  6 <= x < 234 and 6 <= y < 170 and not (19 <= x <= 34 and y > 120)
}

fn still_at(x: Int, y: Int) -> (Int, Int) {
  if is_lit(x, y) { (100, 30 + (x + 7 * y) % 41) } else { (0, 0) }
}

fn rocked_at(x: Int, y: Int) -> (Int, Int) {
  if is_lit(x, y) { (100, 96 + (x + 2 * y) % 5) } else { (0, 0) }
}

fn thin_at(x: Int, y: Int) -> (Int, Int) {
  if is_lit(x, y) { (25, 24 + (x + y) % 2) } else { (0, 0) }
}

const old_print = "Print 1: Still 8 s"
const still = "Print 2: Still 16 s"
const rocked = "Print 3: Rocked 15 s"

// There's no GPU in these tabs.
fn open_line(has_touch: Bool = false) -> BrowserTab {
  tab = open_blank_tab()
  if has_touch { tab.add_touch_screen() }
  tab.visit("/")
  tab.store_file(key_of(1), old_file())
  store(tab, 2, "Still 16 s", readings: measured(100, still_at))
  store(tab, 3, "Rocked 15 s", readings: measured(100, rocked_at))
  store(tab, 4, "Rocked 15 s", readings: measured(25, thin_at))
  reload(tab)
  tab
}

fn compare_with(tab: BrowserTab, choice: Str) {
  tab.click("Compare")
  tab.click(css(".choices button", text: choice))
}

fn open_still_and_rocked() -> BrowserTab {
  tab = open_line()
  tab.click(still)
  compare_with(tab, "Rocked 15 s Exposure 100%")
  tab
}

// Each print's caption, and then its figures.
fn labels(tab: BrowserTab) -> List<Text> { tab.texts(css(".label .caption, .label dd, .label p")) }

const still_label: List<Text> = ["Still 16 s", "100%", "50%", "30 to 70"]
const rocked_label: List<Text> = ["Rocked 15 s", "100%", "98%", "96 to 100"]
const thin_label: List<Text> = ["Rocked 15 s", "25%", "98%", "24 to 25"]

fn button_of(place: Str, name: Str) -> Text { css(".label.{place} button", text: name) }

fn take_down(tab: BrowserTab, place: Str) {
  tab.click(button_of(place, "Take down"))
  tab.click("Take it down")
}

// ## Comparing

test "Compare offers every other print, and the second can be changed or put away" {
  tab = open_line()
  tab.click(still)
  expect labels(tab) == still_label
  expect tab.texts(css(".label dt")) == ["Exposure", "Developed", "Open paper"]
  tab.click("Compare")
  expect tab.texts(css(".choices button"))
    == ["Rocked 15 s Exposure 25%", "Rocked 15 s Exposure 100%", "Still 8 s Not measured"]
  expect tab.count(css(".choices img")) == 3
  tab.press("escape")

  compare_with(tab, "Rocked 15 s Exposure 100%")
  expect labels(tab) == still_label + rocked_label
  compare_with(tab, "Rocked 15 s Exposure 25%")
  expect labels(tab) == still_label + thin_label
  tab.click("Put away")
  expect labels(tab) == still_label and tab.is_focused("Compare") and captions(tab).size == 4
}

test "Compare says so when there's no other print" {
  tab = open_blank_tab()
  tab.visit("/")
  store(tab, 1, "Hardly developed", readings: measured(0, (_, _) => (0, 0)))
  reload(tab)
  tab.click("Print 1: Hardly developed")
  expect labels(tab) == ["Hardly developed", "0%", "–", "–"]
  tab.click("Compare")
  expect tab.texts(css(".choices")) == ["There's no other print on the line."]
}

test "an old print is compared and saved, and the table closes when its last print is taken down" {
  tab = open_line()
  tab.click(old_print)
  compare_with(tab, "Still 16 s Exposure 100%")
  expect labels(tab) == ["Still 8 s", "Not measured"] + still_label

  for place in ["first", "second"] { tab.click(button_of(place, "Save")) }
  expect becomes_true(5s, () => tab.downloads().size == 2)
  expect tab.downloads().map(file => file.name) == ["photogram-1.png", "photogram-2.png"]
  expect tab.downloads().all(file => file.body == red_png())

  take_down(tab, "first")
  expect labels(tab) == still_label and tab.stored_file(key_of(2)) is not none
  take_down(tab, "first")
  expect tab.count(css("dialog")) == 0 and captions(tab) == ["Rocked 15 s", "Rocked 15 s"]
  expect tab.stored_file(key_of(1)) is none and tab.stored_file(key_of(2)) is none
}

test "taking down the second print leaves the first, and comparing changes no stored print" {
  tab = open_line()
  others = [1, 2, 4].map(number => tab.stored_file(key_of(number)))
  tab.click(still)
  for choice in [
    "Still 8 s Not measured",
    "Rocked 15 s Exposure 25%",
    "Rocked 15 s Exposure 100%",
  ] {
    compare_with(tab, choice)
  }

  take_down(tab, "second")
  expect labels(tab) == still_label and tab.stored_file(key_of(3)) is none
  reload(tab)
  expect [1, 2, 4].map(number => tab.stored_file(key_of(number))) == others and notices(tab) == ""
}

// ## Zooming

fn viewer(place: Str) -> Text { css(".laid.{place} .viewer") }

// How far a print is zoomed, and the cell at its frame's top left corner.
fn framing(tab: BrowserTab, place: Str) -> (Int, Int, Int) {
  (frame, paper) = (tab.bounding_box(viewer(place)), tab.bounding_box(css(".laid.{place} canvas")))
  (
    nearest(paper.width / frame.width),
    nearest((frame.x - paper.x) / paper.width * 240.0),
    nearest((frame.y - paper.y) / paper.height * 176.0),
  )
}

fn nearest(number: F64) -> Int { number.round().to_int() else panic("it isn't a number") }

fn both_show(tab: BrowserTab, part: (Int, Int, Int)) -> Bool {
  framing(tab, "first") == part and framing(tab, "second") == part
}

// Drags from the middle of the frame, by these shares of its size.
fn drag_by(tab: BrowserTab, place: Str, right: F64, down: F64) {
  frame = tab.bounding_box(viewer(place))
  tab.point_at(viewer(place), frame.width / 2.0, frame.height / 2.0)
  tab.pointer_down()
  tab.point_at(viewer(place), frame.width * (0.5 + right), frame.height * (0.5 + down))
  tab.pointer_up()
}

test "zooming or panning either print does the same to both" {
  tab = open_still_and_rocked()
  expect both_show(tab, (1, 0, 0))
  tab.double_click(viewer("second"))
  expect both_show(tab, (2, 60, 44))
  drag_by(tab, "first", 0.25, -0.25)
  expect both_show(tab, (2, 30, 66))
  tab.scroll_by(viewer("second"), -9000.0, 9000.0)
  expect both_show(tab, (2, 0, 88))
  compare_with(tab, "Still 8 s Not measured")
  expect both_show(tab, (2, 0, 88))
  tab.press_in(viewer("second"), "0")
  expect both_show(tab, (1, 0, 0))

  frame = tab.bounding_box(viewer("first"))
  for (finger, x) in [(1, 0.4), (2, 0.6)] {
    tab.finger_down(viewer("first"), frame.width * x, frame.height / 2.0, finger: finger)
  }

  tab.finger_move(viewer("first"), frame.width * 0.3, frame.height / 2.0)
  tab.finger_move(viewer("first"), frame.width * 0.7, frame.height / 2.0, finger: 2)
  expect both_show(tab, (2, 60, 44))
}
