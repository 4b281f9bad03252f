// Pour off, as it's used on the page.
import test_tabs { BrowserTab, becomes_true, css, open_blank_tab, wait }
import ./helpers {
  advice, captions, color, drag, expose, figure, hue, is_within, labels, look, open_darkroom,
  overview, reload, units,
}
import ./samples { store }

with test_tabs

const one_flood = 11_026_098_600

fn is_drained(tab: BrowserTab) -> Bool {
  wait(40ms)
  advice(tab) == "Only the film is left on the paper, and rocking can't refresh it."
}

// The ledger is up to a fifth of a second behind the tray.
fn fresh(tab: BrowserTab) -> Int {
  wait(300ms)
  units(tab, "Fresh developer")
}

fn is_pressed(tab: BrowserTab, label: Str) -> Bool {
  tab.attribute(label, "aria-pressed") == "true"
}

fn is_film_alone(amount: Int) -> Bool { 1_010_000_000 <= amount <= 1_030_000_000 }

// Gives the tray eight still seconds of developer, and pours it off.
fn develop_and_pour_off(tab: BrowserTab) {
  tab.click("Develop")
  wait(8s)
  expect units(tab, "Fresh developer") == one_flood and not is_drained(tab)
  tab.click("Pour off")
}

fn finish(tab: BrowserTab) {
  expect becomes_true(9s, () => advice(tab).starts_with("The stop bath has reached everywhere"))
  expect becomes_true(2s, () => not captions(tab).is_empty())
}

test "Pour off leaves just the film, which rocking doesn't stir, and the print says so" {
  set_time_limit(40m)
  tab = open_darkroom()
  tab.click("Clear")
  look(tab)
  dry = overview(tab) + [color(tab, 12.0, 8.0), color(tab, 144.0, -3.0)]
  develop_and_pour_off(tab)
  look(tab)
  expect overview(tab) + [color(tab, 12.0, 8.0), color(tab, 144.0, -3.0)] == dry
  expect is_drained(tab) and tab.count(css("dialog")) == 0

  tab.click("Keep rocking")
  film = fresh(tab)
  expect is_film_alone(film)
  wait(2700ms)
  look(tab)
  expect count_ripples(tab) == 0 and is_drained(tab)
  tab.click("Pour off")
  expect fresh(tab) == film and is_pressed(tab, "Keep rocking")

  tab.click("Dye")
  wait(700ms)
  look(tab)
  expect overview(tab).all(seen => 170.0 < hue(F64(seen.r), F64(seen.g), F64(seen.b)) < 190.0)

  wait(900ms)
  tab.click("Stop bath")
  finish(tab)
  expect figure(tab, "In the developer") == "0:13" and captions(tab) == ["Still 8 s · Drained 5 s"]
  reload(tab)
  expect captions(tab) == ["Still 8 s · Drained 5 s"]
}

// Of 150 places on the paper, how many stand out from one nearby.
fn count_ripples(tab: BrowserTab) -> Int {
  List.filled_by(150, k => (F64(45 + k % 15 * 14), F64(40 + k / 15 * 14))).count(((x, y)) => {
    (color(tab, x, y).g - color(tab, x + 4.0, y + 4.0).g).abs() > 4
  })
}

fn paint(tab: BrowserTab) {
  tab.click("Brush")
  drag(tab, [(60.0, 100.0), (100.0, 100.0), (140.0, 100.0), (180.0, 100.0), (220.0, 100.0)])
  tab.pointer_up()
}

test "Develop and the brush bring developer to a drained tray, and a new sheet isn't drained" {
  set_time_limit(40m)
  tab = open_darkroom()
  paint(tab)
  one_stroke = fresh(tab)
  tab.click("New sheet")
  develop_and_pour_off(tab)
  first_film = fresh(tab)
  tab.click("Develop")
  wait(2600ms)
  expect fresh(tab) == first_film + one_flood and not advice(tab).contains("film")

  tab.press("p")
  second_film = fresh(tab)
  expect is_film_alone(second_film) and is_drained(tab)
  paint(tab)
  expect fresh(tab) - second_film == one_stroke > 0 and not is_drained(tab)

  // Once the tray is full again, the brush brings no more.
  tab.click("Develop")
  wait(2600ms)
  paint(tab)
  expect fresh(tab) == second_film + one_stroke + one_flood

  tab.press("p")
  expect is_drained(tab)
  tab.click("New sheet")
  tab.click("Develop")
  wait(4s)
  tab.click("Stop bath")
  finish(tab)
  expect captions(tab) == ["Still 4 s"]
}

test "Spent developer still equals Darkened silver when some of it has been poured off" {
  set_time_limit(20m)
  tab = open_darkroom()
  expose(tab)

  // A brush scrubs spent developer out of the film, where it can be poured off.
  for _ in 0..2 {
    paint(tab)
    before = fresh(tab) + units(tab, "Darkened silver")
    tab.press("p")
    expect fresh(tab) + units(tab, "Darkened silver") < before
    expect units(tab, "Spent developer") == units(tab, "Darkened silver") > 0
  }
}

fn expect_refusal(tab: BrowserTab) {
  expect not tab.is_visible("Pour off") or tab.is_disabled("Pour off")
  tab.press("p")
}

test "P does nothing to dry paper, during either flood or to a finished print" {
  set_time_limit(40m)
  tab = open_darkroom()
  expose(tab)
  expect_refusal(tab)
  tab.click("Develop")
  wait(1s)
  expect_refusal(tab)
  wait(15s)
  tab.click("Stop bath")
  wait(1s)
  expect_refusal(tab)
  finish(tab)
  expect_refusal(tab)
  expect fresh(tab) + units(tab, "Spent developer") == one_flood
  tab.click("Print 1: Still 16 s")
  expect labels(tab) == ["Still 16 s", "100%", "50%", "33 to 97"]
}

// Wet paper that has had a little light.
fn pour_a_puddle(tab: BrowserTab) {
  for key in ["e", "5"] { tab.press(key) }
  drag(tab, [(70.0, 150.0)])
  tab.pointer_up()
}

test "P does nothing while a question or the light table is open" {
  set_time_limit(10m)
  tab = open_darkroom()
  store(tab, 1, "Still 1 s")
  reload(tab)
  pour_a_puddle(tab)
  for (opener, closer) in [
    ("New sheet", "Keep this sheet"),
    (css("[role=switch]"), "Keep my work"),
    ("Print 1: Still 1 s", "Close"),
  ] {
    tab.click(opener)
    wait(40ms)
    for _ in 0..4 {
      for key in ["p", "tab"] { tab.press(key) }
    }

    tab.click(closer)
    expect not is_drained(tab)
  }

  tab.press("p")
  expect is_drained(tab)
}

test "Pour off and every other tool for wet paper can be tapped on a phone, either way up" {
  set_time_limit(10m)
  tab = open_blank_tab()
  tab.add_gpu()
  tab.add_touch_screen()
  tab.visit("/")
  tab.set_gpu_drawing(false)
  for (width, height) in [(390, 760), (760, 390), (320, 568), (568, 320)] {
    tab.resize(width, height)
    pour_a_puddle(tab)
    expect not is_drained(tab)
    tab.tap("Pour off")
    expect is_drained(tab) and is_within(tab, "[aria-label='Pour off']", "main")
    for label in ["Rock", "Brush", "Dropper", "Jug", "Keep rocking", "Dye"] {
      tab.tap(label)
      wait(40ms)
      expect is_pressed(tab, label) and is_within(tab, "[aria-label='{label}']", "main")
    }

    for key in ["r", "v"] { tab.press(key) }
  }
}
