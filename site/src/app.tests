import test_tabs { BrowserTab, TestColor, css, becomes_true, open_blank_tab, wait }
import ./hand { Tool }
import ./helpers {
  advice, color, drag, expose, figure, in_window, is_paper, is_within, look, open_darkroom,
  open_demonstration, overview, shade, units,
}

with test_tabs

fn is_neutral(seen: TestColor) -> Bool { seen.b * 5 > seen.r * 4 }
fn is_tray(seen: TestColor) -> Bool { seen.r > 80 and seen.g < 60 }

test "paper lies in a red tray on a dark bench" {
  set_time_limit(10m)
  tab = open_darkroom()
  look(tab)
  expect is_paper(color(tab, 26.0, 22.0)) and is_paper(color(tab, 262.0, 194.0))
  expect is_tray(color(tab, 22.0, 108.0)) and is_tray(color(tab, 144.0, 199.0))
  expect color(tab, -17.0, 108.0).r < 80
}

test "a browser without WebGPU is told so" {
  tab = open_blank_tab()
  tab.visit("/")
  expect tab.is_visible("This page needs a browser that has WebGPU.")
}

test "leaves and keys lie on the paper, and can be moved or cleared away" {
  set_time_limit(10m)
  tab = open_darkroom()
  look(tab)
  (maple, beech) = (color(tab, 67.0, 64.0), color(tab, 228.0, 148.0))
  expect maple.r > maple.g * 2 and beech.g > beech.b * 2 and not is_paper(beech)
  expect not is_paper(color(tab, 160.0, 166.0)) and is_paper(color(tab, 200.0, 105.0))

  drag(tab, [(160.0, 166.0), (200.0, 105.0)])
  tab.pointer_up()
  look(tab)
  expect is_paper(color(tab, 160.0, 166.0)) and not is_paper(color(tab, 200.0, 105.0))

  tab.click("Clear")
  look(tab)
  expect is_paper(color(tab, 67.0, 64.0)) and is_paper(color(tab, 200.0, 105.0))
}

// The shade of a cell in the one print that's hanging up. The paper's corner is at (24, 20).
fn printed(tab: BrowserTab, x: F64, y: F64) -> Int {
  scale = tab.bounding_box(css(".print canvas")).width / 240.0
  tab.color_at(css(".print canvas"), (x - 24.0) * scale, (y - 20.0) * scale).g
}

test "a still tray draws a halo around a key, and stop bath keeps it" {
  set_time_limit(40m)
  tab = open_darkroom()
  tab.click("Expose")
  wait(1s)
  look(tab)
  expect color(tab, 190.0, 105.0).b > 230 and color(tab, 27.0, 105.0).b < 190

  // Light alone leaves no mark.
  wait(2s)
  look(tab)
  expect is_paper(color(tab, 190.0, 105.0))

  // The things are lifted off as yellowish developer spreads from the left.
  (dry_left, dry_right) = (color(tab, 80.0, 170.0).b, color(tab, 250.0, 105.0).b)
  tab.click("Develop")
  wait(1s)
  look(tab)
  expect is_paper(color(tab, 228.0, 148.0)) and tab.is_disabled("Expose")
  expect color(tab, 80.0, 170.0).b < dry_left - 8 and color(tab, 250.0, 105.0).b == dry_right

  wait(12s)
  look(tab)
  (key, halo, open) = (shade(tab, 52.0, 152.0), shade(tab, 40.0, 148.0), shade(tab, 200.0, 105.0))
  expect key > 140 and halo < open - 25 and 70 < open < 120
  expect advice(tab).starts_with("Left still, dark areas starve.")
  expect figure(tab, "Exposure") == "100%" and figure(tab, "In the developer") == "0:13"

  // The jug held 150 steps of 73,507,324 units.
  expect units(tab, "Spent developer") == units(tab, "Darkened silver") > 400_000_000
  expect units(tab, "Fresh developer") + units(tab, "Darkened silver") == 150 * 73_507_324

  // The stop bath starts in the middle, which turns cool while the corners are still amber.
  tab.click("Stop bath")
  wait(700ms)
  look(tab)
  expect is_neutral(color(tab, 128.0, 135.0)) and not is_neutral(color(tab, 261.0, 30.0))
  expect advice(tab)
    == "Wherever the stop bath reaches, the picture is frozen. The rest goes on darkening."

  expect becomes_true(8s, () => figure(tab, "Stopped") == "100%")
  frozen = units(tab, "Darkened silver")
  tab.click("Keep rocking")
  wait(1500ms)
  look(tab)
  expect units(tab, "Darkened silver") == frozen
  expect is_neutral(color(tab, 144.0, 23.0)) and color(tab, 144.0, 23.0).b > 170
  expect advice(tab).starts_with("The stop bath has reached everywhere")

  // The print hangs up, and stays there when the tray has a clean sheet in it.
  tab.click("New sheet")
  wait(1s)
  look(tab)
  expect is_paper(color(tab, 200.0, 105.0)) and figure(tab, "Darkened silver") == "0"
  expect tab.texts(css(".print")) == ["Still 13 s Exposure 100%"]
  expect printed(tab, 52.0, 152.0) > 220
    and printed(tab, 40.0, 148.0) < printed(tab, 200.0, 105.0) - 25

  tab.click("Print 1: Still 13 s")
  wait(500ms)
  tab.click("Save")
  expect becomes_true(5s, () => tab.downloads().size == 1)
  expect tab.downloads()[0].name == "photogram-1.png"
}

test "rocking makes the picture evenly black, around a shape that was drawn" {
  set_time_limit(40m)
  tab = open_darkroom()
  tab.click("Clear")
  tab.click("Draw")
  drag(tab, [(100.0, 80.0), (100.0, 140.0)])
  tab.pointer_up()
  look(tab)
  expect shade(tab, 100.0, 110.0) < 50 and is_paper(color(tab, 105.0, 110.0))

  expose(tab)
  tab.click("Develop")
  wait(100ms)
  tab.click("Keep rocking")
  wait(13s)

  // Waves bend the light, so the drawn line is looked for in a calm.
  tab.click("Keep rocking")
  wait(1500ms)
  look(tab)
  expect shade(tab, 100.0, 110.0) > 130
  for (x, y) in [(106.0, 110.0), (200.0, 105.0), (45.0, 40.0), (245.0, 178.0)] {
    expect shade(tab, x, y) < 45
  }
}

// Cells along a line, a few apart.
fn line(from: (F64, F64), to: (F64, F64), count: Int) -> List<(F64, F64)> {
  List.filled_by(count + 1, k => {
    along = F64(k) / F64(count)
    (from.0 + (to.0 - from.0) * along, from.1 + (to.1 - from.1) * along)
  })
}

test "a brush paints streaks on dry paper, and a jug pours a puddle where it's held" {
  set_time_limit(40m)
  tab = open_darkroom()
  tab.click("Clear")
  expose(tab)
  tab.click("Brush")
  drag(tab, line((50.0, 60.0), (170.0, 60.0), 12))
  wait(300ms)
  look(tab)
  across = line((120.0, 48.0), (120.0, 72.0), 16).map(((x, y)) => shade(tab, x, y))
  expect across.any(seen => seen < 130) and across.any(seen => seen > 165)
  expect is_paper(color(tab, 120.0, 90.0))

  // The handle leads the way.
  expect not is_paper(color(tab, 225.0, 60.0)) and is_paper(color(tab, 225.0, 50.0))
  tab.pointer_up()

  (under_stream, under_jug) = (color(tab, 92.0, 178.0).b, color(tab, 118.0, 135.0).b)
  tab.click("Jug")
  drag(tab, [(85.0, 165.0)])
  wait(400ms)
  look(tab)
  expect color(tab, 92.0, 178.0).b < under_stream - 8
    and color(tab, 118.0, 135.0).b < under_jug - 15
  expect is_paper(color(tab, 225.0, 60.0))
  tab.pointer_up()

  // The puddle has hardly been used yet, but the brush has spent what it laid down.
  tab.click("Dye")
  wait(600ms)
  look(tab)
  expect color(tab, 85.0, 170.0).g > color(tab, 85.0, 170.0).r + 60
  expect color(tab, 100.0, 53.0).b > color(tab, 100.0, 53.0).g + 20
  expect is_paper(color(tab, 225.0, 150.0))
}

test "the demonstration starts by itself, and a press takes over where a passing pointer doesn't" {
  set_time_limit(20m)
  tab = open_demonstration()
  (left, top) = in_window(tab, 270.0, 108.0)
  tab.point_at(css("#bench"), left, top)
  expect becomes_true(6s, () => advice(tab).starts_with("The developer is soaking in."))
  expect figure(tab, "Exposure") == "100%" and tab.is_checked(css("[role=switch]"))

  // Looking at the dye doesn't interrupt the tutor. Against its teal, only bubbles are reddish.
  tab.click("Dye")
  wait(700ms)
  look(tab)
  reds = List.filled_by(225, k => color(tab, F64(62 + k % 15 * 3), F64(124 + k / 15 * 3)).r)
  expect 0 < reds.count(red => red > 125) < 25 and tab.is_checked(css("[role=switch]"))
  tab.click("Dye")

  // Pressing on the right side tips it away from the eye, so its far corner draws in.
  look(tab)
  expect is_tray(color(tab, 280.0, -12.0))
  drag(tab, [(270.0, 108.0)])
  wait(400ms)
  look(tab)
  expect not is_tray(color(tab, 280.0, -12.0))
  expect not tab.is_checked(css("[role=switch]")) and advice(tab).starts_with("Rocking sweeps")
}

test "the demonstration starts from the top, however quickly it's switched off and on" {
  set_time_limit(10m)
  tab = open_demonstration()
  wait(3s)

  // On a slow machine, both clicks can come between two frames.
  tab.set_frame_rate(2)
  wait(600ms)
  tab.double_click(css("[role=switch]"))
  tab.set_frame_rate(60)
  wait(3s)
  expect advice(tab).starts_with("The enlarger is on.")
}

test "the demonstration asks before it clears away the person's work" {
  set_time_limit(10m)
  tab = open_darkroom()
  tab.click("Clear")
  tab.click("Draw")
  drag(tab, [(26.0, 80.0), (26.0, 140.0)])
  tab.pointer_up()
  tab.click(css("[role=switch]"))
  look(tab)
  expect shade(tab, 26.0, 110.0) < 50

  tab.click("Keep my work")
  look(tab)
  expect shade(tab, 26.0, 110.0) < 50 and not tab.is_checked(css("[role=switch]"))

  tab.click(css("[role=switch]"))
  tab.click("Clear and start")
  look(tab)
  expect is_paper(color(tab, 26.0, 110.0)) and tab.is_checked(css("[role=switch]"))
}

test "a second finger doesn't drag the first one's pen" {
  set_time_limit(10m)
  tab = open_darkroom()
  tab.click("Clear")
  tab.click("Draw")
  ((left, top), (right, _)) = (in_window(tab, 60.0, 100.0), in_window(tab, 220.0, 100.0))
  tab.finger_down(css("#bench"), left, top)
  tab.finger_down(css("#bench"), right, top, finger: 2)
  tab.finger_move(css("#bench"), right + 5.0, top, finger: 2)
  look(tab)
  expect shade(tab, 60.0, 100.0) < 50
  expect is_paper(color(tab, 140.0, 100.0)) and is_paper(color(tab, 220.0, 100.0))
}

test "a dropper freezes a patch, and the darkroom starts again if the GPU is lost" {
  set_time_limit(20m)
  tab = open_darkroom()
  tab.click("Jug")
  drag(tab, [(70.0, 150.0)])
  tab.pointer_up()
  tab.click("Dropper")
  drag(tab, [(170.0, 120.0)])
  wait(500ms)
  look(tab)
  expect is_neutral(color(tab, 166.0, 124.0)) and not is_neutral(color(tab, 240.0, 170.0))

  // Its rubber bulb is up and to the right.
  expect shade(tab, 214.0, 89.0) < 70
  tab.pointer_up()

  tab.lose_gpu(missing_for: 1s)
  wait(3s)
  look(tab)
  expect figure(tab, "Fresh developer") == "0" and not is_neutral(color(tab, 166.0, 124.0))
  expect is_paper(color(tab, 200.0, 105.0)) and not is_paper(color(tab, 160.0, 166.0))
}

test "all that lies on the paper outlasts the loss of the GPU, time after time" {
  set_time_limit(20m)
  tab = open_darkroom()
  for labels in [["Shuffle", "Leaf", "Draw"], ["Clear", "Key", "Draw"], ["Key", "Leaf", "Move"]] {
    for label in labels {
      tab.click(label)
      if label == "Clear" { tab.click("Clear the paper") }
    }

    drag(tab, line((40.0, if labels[0] == "Clear" { 62.0 } else { 108.0 }), (155.0, 108.0), 2))
    tab.pointer_up()
    wait(1s)
    look(tab)
    before = overview(tab)
    expect before.any(seen => seen.g < 50)

    tab.lose_gpu(missing_for: 1s)
    wait(3s)
    look(tab)
    expect overview(tab) == before
    expect tab.has_text(css("body"), "The browser reset its graphics")
  }
}

test "the tray, the tools and the drying line can be reached in a window of any size" {
  set_time_limit(5m)
  tab = open_blank_tab()
  tab.visit("/")
  for width in [390, 320, 600, 768, 1000, 1920] {
    for height in [700, 340, 480, 568, 620, 844, 1080] {
      tab.resize(width, height)
      tab.scroll_by(css("aside"), 0.0, 2000.0)
      for part in [
        "#stage",
        "main > footer .group:first-child",
        "main > footer .group:last-child",
        "aside",
      ] {
        expect is_within(tab, part, "main")
      }

      expect is_within(tab, ".prints p", ".prints") and is_within(tab, ".prints p", "aside")
    }
  }
}

test "a phone shows the name of every tool" {
  set_time_limit(10m)
  tab = open_blank_tab()
  tab.add_gpu()
  tab.add_touch_screen()
  tab.visit("/")
  tab.set_gpu_drawing(false)
  for (key, names) in [
    ("n", "Move Draw Brush Jug Leaf Key Shuffle Clear"),
    ("d", "Rock Brush Jug Dropper Keep rocking Dye Pour off"),
  ] {
    tab.press(key)
    wait(40ms)
    for (width, height) in [(390, 760), (760, 390), (320, 568)] {
      tab.resize(width, height)
      expect tab.texts(css(".group .control span")).join(" ") == names
      expect not tab.overflows_horizontally(css("main > footer, .group, .group .control"))
      for end in ["first", "last"] { expect is_within(tab, ".group:{end}-child", "main") }
    }
  }
}

test "a key that's held down acts once" {
  set_time_limit(10m)
  tab = open_darkroom()
  tab.key_down("e")
  for _ in 0..3 {
    wait(40ms)
    tab.key_repeat("e")
  }

  wait(40ms)
  expect advice(tab).starts_with("The enlarger is on.")
}

// The tray comes after the switch, and the keyboard's hand starts in its middle.
fn tab_to_the_tray(tab: BrowserTab) {
  tab.focus(css("[role=switch]"))
  tab.press("tab")
}

// Holds Space down, and moves four cells at each press of an arrow.
fn stroke(tab: BrowserTab, arrow: Str, presses: Int) {
  tab.key_down("space")
  for _ in 0..presses {
    tab.press(arrow)
    wait(30ms)
  }

  tab.key_up("space")
}

test "a shape can be drawn with the keyboard alone" {
  set_time_limit(10m)
  tab = open_darkroom()
  tab.press("c")
  tab.press("2")
  tab_to_the_tray(tab)
  stroke(tab, "right", 5)
  for _ in 0..5 { tab.press("down") }
  look(tab)
  expect shade(tab, 154.0, 108.0) < 50 and is_paper(color(tab, 164.0, 117.0))
}

test "every tool can be used with the keyboard alone" {
  set_time_limit(20m)
  tab = open_darkroom()
  tab_to_the_tray(tab)
  for k, tool in Tool.all {
    tab.press("n")
    wait(40ms)

    // These two need wet paper. A flood won't do, since nothing else is poured while it lasts.
    if tool is :rock | :dropper {
      for key in ["e", "5"] { tab.press(key) }
      stroke(tab, "up", 1)
      tab.press("down")
      wait(40ms)
    }

    tab.press("{k + 1}")
    wait(40ms)
    expect figure(tab, "Stopped") == "0%"

    // The strokes go right from the middle and back again in turn, between x = 144 and x = 204.
    stroke(tab, if k % 2 == 0 { "right" } else { "left" }, 15)
    wait(250ms)
    look(tab)
    match tool {
      // The fern lay across the middle.
      :arrange =>
        expect is_paper(color(tab, 138.0, 108.0)) and not is_paper(color(tab, 200.0, 105.0))
      :pen => expect shade(tab, 150.0, 108.0) < 50
      :rock => expect advice(tab).starts_with("Rocking sweeps")
      :brush | :jug => expect units(tab, "Fresh developer") > 0
      :dropper => expect figure(tab, "Stopped") != "0%"
    }
  }
}

test "the keyboard's hand comes up when the tray loses the focus" {
  set_time_limit(10m)
  tab = open_darkroom()
  tab.press("5")
  tab_to_the_tray(tab)
  tab.key_down("space")
  wait(50ms)
  tab.press("tab")
  wait(300ms)
  poured = units(tab, "Fresh developer")
  wait(300ms)
  expect units(tab, "Fresh developer") == poured > 0
}
