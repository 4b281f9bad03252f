// The sheet of paper: the shapes that are drawn over it, and the light that has reached it. These
// are kept in finer detail than the tray's cells, so that a fern's shadow stays sharp.
import gpu
import graphics { Grid }
import shading { Vec2, mix, smoothstep, vec2 }
import ./cell { Cell, Silver, full_exposure }
import ./layout {
  box_distance, center_of_cell, paper_corner, paper_size, picture_size, tray_center,
}
import ./things { Thing }

const pen_radius: F32 = 2.2
const pen_blur: F32 = 0.25

// How many specks there are along the side of a cell.
pub type Detail = Int where 1 <= it <= 8

// `light` reaches 1.0 where a speck could turn fully black. `ink` is 1.0 where it's covered.
pub type Sheet {
  light: Grid<F32>,
  pub readonly ink: Grid<F32>,
  pub readonly ink_changes: Int = 0,
  pub readonly has_drawing: Bool = false,
  detail: Detail,
}

pub fn Sheet.new(detail: Detail) -> Sheet {
  blank = Grid.filled(layout.paper_columns * detail, layout.paper_rows * detail, F32(0))
  Sheet { light: blank, ink: blank, detail }
}

pub spec fn Sheet.has_same_light(self, other: Sheet) -> Bool { identical(@light, other.light) }

// The ink is on a glass plate, which is kept for the next sheet.
pub fn Sheet.replace_paper(edit self) {
  @light.update((_, _, edit light) => { light = 0 })
}

pub fn Sheet.wipe_ink(edit self) {
  @ink_changes += 1
  @has_drawing = false
  @ink.update((_, _, edit ink) => { ink = 0 })
}

// Puts back a copy of another sheet's ink.
pub fn Sheet.restore_ink(edit self, specks: [F32]) {
  @ink.cells = gpu.Buffer.of(specks)
  @has_drawing = specks.any(ink => ink > 0)
}

pub fn Sheet.draw_line(edit self, from: Vec2, to: Vec2) {
  detail = F32(@detail)
  @ink_changes += 1
  if layout.passes_over_paper(from, to, pen_radius + pen_blur) { @has_drawing = true }
  @ink.update((x, y, edit ink) => {
    distance = layout.line_distance(place_of_speck(x, y, detail), from, to)
    ink = max(ink, smoothstep(pen_radius + pen_blur, pen_radius - pen_blur, distance))
  })
}

// Adds light, less whatever the things and the ink hold back. An easel keeps the border white.
pub fn Sheet.expose(edit self, things: [Thing], amount: F32) {
  (detail, shades) = (F32(@detail), gpu.Buffer.of(things))
  @light.update((x, y, edit light) => {
    place = place_of_speck(x, y, detail)
    in_picture = smoothstep(0.2, -0.2, box_distance(place - tray_center, picture_size, 0.5))
    var through = in_picture * (1 - @ink.at(x, y))
    for thing in shades.items() { through *= thing.transmission(place) }
    light = min(light + amount * through, 1)
  })
}

// What each cell needs to bring its exposure up to the average of its specks.
pub fn Sheet.light_owed(self, cells: Grid<Cell>) -> Grid<Silver> {
  var owed = Grid.filled(cells.width, cells.height, Silver(0))
  owed.update((x, y, edit silver) => {
    var sum: F32 = 0
    for k in 0..9 {
      sum += @light_at(center_of_cell(x, y) + vec2(F32(k % 3 - 1), F32(k / 3 - 1)) / 3)
    }

    exposure = i32((sum / 9 * full_exposure + 0.5).to_int_clamped(0, full_exposure))
    silver = max(exposure - cells.at(x, y).exposure, 0)
  })

  owed
}

// Off the paper this gives the nearest speck's light, which is the border's and so is none.
pub fn Sheet.light_at(self, place: Vec2) -> F32 { @light.sample(paper_uv(place), mix) }
pub fn Sheet.ink_at(self, place: Vec2) -> F32 { @ink.sample(paper_uv(place), mix) }

fn paper_uv(place: Vec2) -> Vec2 { (place - paper_corner) / paper_size }

fn place_of_speck(x: Int, y: Int, detail: F32) -> Vec2 {
  paper_corner + center_of_cell(x, y) / detail
}
