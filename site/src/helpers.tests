// What the page tests share.
import math
import test_tabs { BrowserTab, TestColor, becomes_true, css, open_blank_tab, wait }

// The tests' GPU is drawn in software, so they only draw when they're about to look.
pub fn open_demonstration() -> BrowserTab {
  tab = open_blank_tab()
  tab.add_gpu()
  tab.resize(1000, 680)
  tab.visit("/")
  tab.set_gpu_drawing(false)
  tab
}

pub fn open_darkroom() -> BrowserTab {
  tab = open_demonstration()
  tab.click(css("[role=switch]"))
  tab
}

pub fn look(tab: BrowserTab) {
  tab.set_gpu_drawing(true)
  wait(40ms)
  tab.set_gpu_drawing(false)
}

// Where a cell is in the window. The stage holds 322 cells by 250, around the cell at (144, 108).
pub fn in_window(tab: BrowserTab, x: F64, y: F64) -> (F64, F64) {
  stage = tab.bounding_box(css("#stage"))
  scale = min(stage.width / 322.0, stage.height / 250.0)
  (
    stage.x + stage.width / 2.0 + (x - 144.0) * scale,
    stage.y + stage.height / 2.0 + (y - 108.0) * scale,
  )
}

pub fn color(tab: BrowserTab, x: F64, y: F64) -> TestColor {
  (left, top) = in_window(tab, x, y)
  tab.color_at(css("#bench"), left, top)
}

pub fn is_paper(seen: TestColor) -> Bool { seen.r > 180 and seen.g > 110 and seen.b < seen.g }

// Draws the pointer through these cells with its button down, and leaves the button down.
pub fn drag(tab: BrowserTab, path: [(F64, F64)]) {
  for k, (x, y) in path {
    (left, top) = in_window(tab, x, y)
    tab.point_at(css("#bench"), left, top)
    if k == 0 { tab.pointer_down() }
    wait(50ms)
  }
}

// The green channel shows how dark the picture is, under any of the lamps.
pub fn shade(tab: BrowserTab, x: F64, y: F64) -> Int { color(tab, x, y).g }

pub fn advice(tab: BrowserTab) -> Text { tab.texts(css("header p")).join("") }

pub fn figure(tab: BrowserTab, label: Str) -> Text {
  row = tab.texts(css(".ledger dt")).find(label) else panic("the ledger has no {label}")
  tab.texts(css(".ledger dd"))[row]
}

pub fn units(tab: BrowserTab, label: Str) -> Int {
  figure(tab, label).replace(",", "").to_int() else panic("{label} isn't a number")
}

pub fn expose(tab: BrowserTab) {
  tab.press("e")
  wait(2100ms)
}

// The colors of places all over the paper.
pub fn overview(tab: BrowserTab) -> List<TestColor> {
  List.filled_by(70, k => color(tab, F64(40 + k % 10 * 23), F64(39 + k / 10 * 23)))
}

pub fn captions(tab: BrowserTab) -> List<Text> { tab.texts(css(".print .caption")) }
pub fn exposures(tab: BrowserTab) -> List<Text> { tab.texts(css(".print .exposure")) }
pub fn notices(tab: BrowserTab) -> Text { tab.texts(css(".toast")).join(" ").replace(" ×", "") }

pub fn reload(tab: BrowserTab) {
  tab.reload()
  wait(200ms)
}

// The file that Save gives for the print that has this label.
pub fn saved(tab: BrowserTab, label: Str) -> List<u8> {
  count = tab.downloads().size
  tab.click(label)
  tab.click("Save")
  expect becomes_true(5s, () => tab.downloads().size > count)
  tab.click("Close")
  tab.downloads()[count].body
}

// Whether all of one element is within another.
pub fn is_within(tab: BrowserTab, inner: Str, outer: Str) -> Bool {
  (a, b) = (tab.bounding_box(css(inner)), tab.bounding_box(css(outer)))
  a.x > b.x - 1.0
    and a.y > b.y - 1.0
    and a.x + a.width < b.x + b.width + 1.0
    and a.y + a.height < b.y + b.height + 1.0
}

// In degrees around the color wheel, where teal is 180, blue is 240 and pink is 330.
pub fn hue(red: F64, green: F64, blue: F64) -> F64 {
  180.0 + ((blue - green) * 3.0.sqrt()).atan2(green + blue - red * 2.0) * 360.0 / math.tau
}

// ## The light table

pub fn compare_with(tab: BrowserTab, choice: Str) {
  tab.click("Compare")
  tab.click(css(".choices button", text: choice))
}

// Each print's caption, and then its figures.
pub fn labels(tab: BrowserTab) -> List<Text> {
  tab.texts(css(".label .caption, .label dd, .label p"))
}

// The spot's place, and then each print's reading.
pub fn readout(tab: BrowserTab) -> List<Text> { tab.texts(css(".readout b, .readout i")) }

// Where the middle of a cell is drawn on the "first" or "second" print, from its frame's corner.
pub fn in_viewer(tab: BrowserTab, place: Str, x: Int, y: Int) -> (F64, F64) {
  frame = tab.bounding_box(css(".laid.{place} .viewer"))
  paper = tab.bounding_box(css(".laid.{place} canvas"))
  (
    paper.x - frame.x + (F64(x) + 0.5) / 240.0 * paper.width,
    paper.y - frame.y + (F64(y) + 0.5) / 176.0 * paper.height,
  )
}

pub fn click_cell(tab: BrowserTab, place: Str, x: Int, y: Int) {
  (left, top) = in_viewer(tab, place, x, y)
  tab.point_at(css(".laid.{place} .viewer"), left, top)
  tab.pointer_down()
  tab.pointer_up()
}

// The heights of one of the graph's curves, such as ".first .silver", from left to right.
pub fn curve(tab: BrowserTab, which: Str) -> List<Int> {
  points = (tab.attribute(css(".plot {which}"), "points") else "").split(' ').list()
  List.filled_by(points.size, at => {
    100 - (points[at].strip_prefix("{at},")?.to_int() else panic("{points[at]} is out of place"))
  })
}
