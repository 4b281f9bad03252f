// How the picture on the paper looks.
import gpu
import graphics { Grid }
import shading { Rgb, Vec2, exp, floor, noise, rgb, vec2 }
import ./cell { Cell }
import ./layout { center_of_cell, paper_columns, paper_corner, paper_rows }
import ./sheet { Sheet }

const paper_white: Rgb = rgb(0.9, 0.88, 0.84)

// Fine silver holds back blue a little more than red, which makes the grays warm.
const silver_density: Rgb = rgb(4.7, 4.9, 5.2)

// A cell's silver is shared among its specks in proportion to their light, so no speck is darker
// than its own exposure allows.
pub fn color_at(sheet: Sheet, cells: Grid<Cell>, place: Vec2) -> Rgb {
  darkness = sheet.light_at(place) * share_developed(cells, place)
  grain = 0.93 + noise(place * 2.6) * 0.14
  paper_white * (silver_density * (-darkness * (0.48 + darkness * 0.52) * grain)).map(exp)
}

// The share of the exposed silver that has darkened, blended from the four nearest cells.
fn share_developed(cells: Grid<Cell>, place: Vec2) -> F32 {
  corner = (place - 0.5).map(floor)
  (x, y) = (corner.x.to_int_clamped(-1, 16384), corner.y.to_int_clamped(-1, 16384))
  along = place - 0.5 - corner
  above = amounts(cells.at(x, y)).mix(amounts(cells.at(x + 1, y)), along.x)
  below = amounts(cells.at(x, y + 1)).mix(amounts(cells.at(x + 1, y + 1)), along.x)
  blended = above.mix(below, along.y)
  blended.x / max(blended.y, 1)
}

fn amounts(cell: Cell) -> Vec2 { vec2(F32(cell.silver), F32(cell.exposure)) }

// ## The finished print

const pixels_per_cell = 5
pub const print_width = paper_columns * pixels_per_cell
pub const print_height = paper_rows * pixels_per_cell

// The sheet as it looks when it's dry and in daylight, in rows of packed colors.
pub fn print(sheet: Sheet, cells: Grid<Cell>) -> gpu.Buffer<u32> {
  gpu.Buffer.filled_by(print_width * print_height, at => {
    place = paper_corner + center_of_cell(at % print_width, at / print_width) / pixels_per_cell
    color_at(sheet, cells, place).opaque().to_packed()
  })
}
