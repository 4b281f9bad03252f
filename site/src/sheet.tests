import ./layout { columns, rows }
import ./things { Kind }
import ./tray { Tray }

fn lying(kind: Kind, at: Vec2) -> Thing { Thing { kind, at, heading: vec2(1, 0), radius: 30 } }

test "open paper gets all the light, but keys, ink and the border get none" {
  var sheet = Sheet(1)
  sheet.draw_line(vec2(200, 50), vec2(200, 90))
  sheet.expose([lying(:door_key, vec2(100, 100))], 1)
  expect sheet.light_at(vec2(150, 150)) == 1 and sheet.light_at(vec2(200, 96)) == 1
  for shaded in [vec2(88, 100), vec2(200, 70), vec2(27, 100), vec2(5, 5)] {
    expect sheet.light_at(shaded) == 0
  }
}

test "two leaves hold back more light than one" {
  var one = Sheet(1), two = Sheet(1)
  (leaf, under) = (lying(:beech, vec2(100, 100)), vec2(103, 105))
  one.expose([leaf], 1)
  two.expose([leaf, leaf], 1)
  expect 0 < two.light_at(under) < one.light_at(under) / 2 < 0.2
}

test "a key that's moved halfway through leaves two ghosts" {
  var sheet = Sheet(1)
  sheet.expose([lying(:door_key, vec2(100, 100))], 0.5)
  sheet.expose([lying(:door_key, vec2(200, 100))], 0.5)
  expect sheet.light_at(vec2(88, 100)) == 0.5 and sheet.light_at(vec2(188, 100)) == 0.5
}

test "paper that's exposed twice over has no more light than black needs" {
  var sheet = Sheet(1)
  for _ in 0..3 { sheet.expose([], 0.8) }
  expect sheet.light_at(vec2(150, 150)) == 1
}

test "the cells under the paper get its light once, however often they're brought up to date" {
  var sheet = Sheet(1), tray = Tray(columns, rows)
  sheet.expose([lying(:door_key, vec2(100, 100))], 0.5)
  for _ in 0..2 { tray.expose(sheet.light_owed(tray.grid)) }
  expect tray.grid.at(150, 150).exposure == full_exposure / 2
  expect tray.grid.at(88, 100).exposure == 0 and tray.grid.at(5, 5).exposure == 0
}

test "no light reaches the paper's edge or the floor beside it, which a flood needn't stop" {
  var sheet = Sheet(5), tray = Tray(columns, rows)
  sheet.expose([], 1)
  tray.expose(sheet.light_owed(tray.grid))
  for y in 0..rows {
    for x in 0..columns {
      is_well_inside = layout.is_on_paper(x - 2, y - 2) and layout.is_on_paper(x + 2, y + 2)
      if is_well_inside { continue }
      expect tray.grid.at(x, y).exposure == 0 and sheet.light_at(center_of_cell(x, y)) == 0
    }
  }
}

test "new paper has no light on it, and lies under the same drawing" {
  var sheet = Sheet(1)
  sheet.draw_line(vec2(200, 50), vec2(200, 50))
  sheet.expose([], 1)
  sheet.replace_paper()
  expect sheet.light_at(vec2(150, 150)) == 0 and sheet.ink_at(vec2(200, 50)) == 1
  sheet.wipe_ink()
  expect sheet.ink_at(vec2(200, 50)) == 0
}

fn Sheet.shows_ink(self) -> Bool { @ink.cells.items().any(ink => ink > 0) }

test "a line that leaves any ink counts as a drawing" (a: u8, b: u8, c: u8, d: u8) {
  var sheet = Sheet(1)
  sheet.draw_line(vec2(F32(a) * 1.5, F32(b)), vec2(F32(c) * 1.5, F32(d)))
  expect sheet.has_drawing or not sheet.shows_ink()
}

test "a pen that stays off the paper makes no drawing, but one that grazes or crosses it does" {
  for (from, to, is_drawn) in [
    (vec2(21, 100), vec2(21, 100), false),
    (vec2(23, 100), vec2(23, 100), true),
    (vec2(0, 199), vec2(300, 199), false),
    (vec2(0, 197), vec2(300, 197), true),
    (vec2(-20, 50), vec2(50, -20), false),
    (vec2(0, 60), vec2(60, 0), true),
    (vec2(-50, 100), vec2(400, 100), true),
  ] {
    var sheet = Sheet(1)
    sheet.draw_line(from, to)
    expect sheet.has_drawing == is_drawn and sheet.shows_ink() == is_drawn
  }
}

test "ink that's put back is a drawing, unless it had been wiped" {
  var sheet = Sheet(1), other = Sheet(1)
  sheet.draw_line(vec2(200, 50), vec2(200, 50))
  other.restore_ink(sheet.ink.cells.items())
  expect other.has_drawing
  sheet.wipe_ink()
  other.restore_ink(sheet.ink.cells.items())
  expect not sheet.has_drawing and not other.has_drawing
}
