import shading { gray }
import test_tabs { BrowserTab, css, wait }
import ./helpers { color, expose, hue, in_window, is_within, look, open_darkroom }

// The hue on the screen of a film that holds `amount`, over paper of this brightness.
fn hue_of(share_spent: F32, amount: F32, brightness: F32) -> F64 {
  film = Film { fresh: (1 - share_spent) * amount, spent: share_spent * amount, stopped: 0 }
  lighting = Lighting { enlarger: 0, room: 0, dye: 1, pixel: 0.4 }
  seen = film.light(gray(brightness), tray_size / 2, lighting).to_srgb()
  hue(F64(seen.r), F64(seen.g), F64(seen.b))
}

test "fresher liquid never gets a more spent color" {
  (amount, brightness) = (F32(each(0.3, 1.0, 1.5)), F32(each(0.0, 0.2, 0.9)))
  hues = List.filled_by(2001, k => hue_of(F32(k) / 2000, amount, brightness))
  expect every k in 1..hues.size { hues[k - 1] < hues[k] }
  expect 170.0 < hues[0] < 190.0 and 310.0 < hues[2000] < 340.0
}

test "half spent and nearly spent liquid have their own hues, however dark the paper" {
  brightness = F32(each(0.0, 0.2, 0.9))
  expect hue_of(0, 1, brightness) + 15.0 < hue_of(0.5, 1, brightness)
  expect 220.0 < hue_of(0.9, 1, brightness) < 245.0
  expect hue_of(0.98, 1, brightness) < hue_of(1, 1, brightness) - 15.0
}

fn hue_at(tab: BrowserTab, x: F64, y: F64) -> F64 {
  seen = color(tab, x, y)
  hue(F64(seen.r), F64(seen.g), F64(seen.b))
}

test "the dye shows the fresher liquid over a leaf, after 16 still seconds" with test_tabs {
  set_time_limit(30m)
  tab = open_darkroom()
  expose(tab)
  tab.click("Develop")
  wait(16s)
  tab.click("Dye")
  wait(700ms)
  look(tab)

  // From the middle of the maple leaf, out to its edge, and then on open paper.
  hues = [(71.0, 64.0), (88.0, 64.0), (96.0, 64.0), (104.0, 64.0), (200.0, 105.0)].map(
    ((x, y)) => hue_at(tab, x, y)
  )
  expect hues[0] < 240.0 and hues[4] > 315.0
  expect every k in 1..hues.size { hues[k - 1] + 5.0 < hues[k] }
}

test "the dye's key shows while it's on, clear of the paper, in a window or on a phone"
    with test_tabs {
  set_time_limit(10m)
  tab = open_darkroom()
  tab.click("Develop")
  wait(100ms)
  for (width, height) in [(1280, 800), (390, 760), (320, 568), (760, 390)] {
    tab.resize(width, height)
    tray = tab.bounding_box(css("#stage"))
    expect tab.count(css(".dye-key")) == 0
    tab.press("v")
    wait(40ms)
    expect tab.texts(css(".dye-key li")) == ["Fresh", "Nearly spent", "Wholly spent"]
    expect is_within(tab, ".dye-key", "#stage") and tab.bounding_box(css("#stage")) == tray
    key = tab.bounding_box(css(".dye-key"))
    expect key.y + key.height < in_window(tab, 144.0, 20.0).1
    tab.press("v")
    wait(40ms)
  }

  tab.press("v")
  wait(40ms)
  for k, color in ["48, 206, 203", "69, 115, 243", "237, 63, 166"] {
    swatch = css(".dye-key li:nth-child({k + 1}) span")
    expect tab.attribute(swatch, "style") == "background-color: rgb({color});"
  }

  // Dry paper has no dye on it.
  tab.press("n")
  wait(40ms)
  expect tab.count(css(".dye-key")) == 0
}
