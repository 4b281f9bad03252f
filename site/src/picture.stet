// How the picture on the paper looks.
import gpu
import graphics { Grid }
import shading { Rgb, Vec2, exp, floor, noise, rgb, vec2 }
import ./cell { Cell }
import ./layout { center_of_cell, paper_columns, paper_corner, paper_rows }
import ./sheet { Sheet }
import ./tray { all_follow, same_exposure }

must only panic explicitly

const paper_white: Rgb = rgb(0.9, 0.88, 0.84)

// Fine silver holds back blue a little more than red, which makes the grays warm.
const silver_density: Rgb = rgb(4.7, 4.9, 5.2)

pub fn color_at(sheet: Sheet, cells: Grid<Cell>, place: Vec2) -> Rgb {
  darkness = darkness_of(sheet.light_at(place), blend(cells, spot_at(place)))
  grain = 0.93 + noise(place * 2.6) * 0.14
  paper_white * (silver_density * (-darkness * (0.48 + darkness * 0.52) * grain)).map(exp)
}

// A cell's silver is shared among its specks in proportion to their light.
fn darkness_of(light: F32, around: Blend) -> F32 {
  // So no speck is darker than its own light allows, but for rounding.
  claim if 0 <= light <= 2 { 0 <= result <= light + 0.00001 }

  // It stays white until some silver has darkened, and shows all of its light when all has.
  claim if 0 <= light <= 2 and around.silver == 0 { result == 0 }
  claim if 0 <= light <= 2 and around.silver == around.exposure >= parts * parts {
    result >= light - 0.00001
  }

  light * (F32(around.silver) / F32(max(around.exposure, parts * parts)))
}

// ## Between the cells

// Cells are blended in whole numbers, since only a proof about those holds on every GPU.
const parts = 128
type Along = i32 where 0 <= it <= parts
type Index = Int where -1 <= it <= 16384

// A place that's `across` and `down` from the middle of cell (x, y), in parts of a cell.
data Spot { x: Index, y: Index, across: Along, down: Along }

fn spot_at(place: Vec2) -> Spot {
  corner = (place - 0.5).map(floor)
  along = (place - 0.5 - corner) * parts + 0.5
  Spot {
    x: corner.x.to_int_clamped(-1, 16384),
    y: corner.y.to_int_clamped(-1, 16384),
    across: i32(along.x.to_int_clamped(0, parts)),
    down: i32(along.y.to_int_clamped(0, parts)),
  }
}

spec fn corners(cells: Grid<Cell>, spot: Spot) -> [Cell] {
  (x, y) = (spot.x, spot.y)
  [cells.at(x, y), cells.at(x + 1, y), cells.at(x, y + 1), cells.at(x + 1, y + 1)]
}

// The silver and exposure at a spot, each multiplied by `parts` squared.
type Blend { silver: i32, exposure: i32 }
  claim 0 <= @silver <= @exposure

fn blend(cells: Grid<Cell>, spot: Spot) -> Blend {
  claim if corners(cells, spot).all(cell => cell.silver == 0) { result.silver == 0 }
  claim if corners(cells, spot).all(cell => cell.silver == cell.exposure) {
    result.silver == result.exposure
  }

  (x, y) = (spot.x, spot.y)
  above = amounts(cells.at(x, y)).mix(amounts(cells.at(x + 1, y)), spot.across)
  below = amounts(cells.at(x, y + 1)).mix(amounts(cells.at(x + 1, y + 1)), spot.across)
  above.mix(below, spot.down)
}

fn amounts(cell: Cell) -> Blend { Blend { silver: cell.silver, exposure: cell.exposure } }

inline fn Blend.mix(self, other: Blend, along: Along) -> Blend {
  Blend {
    silver: @silver * (parts - along) + other.silver * along,
    exposure: @exposure * (parts - along) + other.exposure * along,
  }
}

// ## Where it has been stopped

// Wherever the four cells around a place had been stopped, it's still exactly the same color.
pub spec fn keeps_what_is_stopped(
  sheet: Sheet,
  cells: Grid<Cell>,
  later_sheet: Sheet,
  later: Grid<Cell>,
) -> Bool {
  every place: Vec2 {
    if corners(cells, spot_at(place)).all(cell => cell.is_stopped) {
      identical(color_at(later_sheet, later, place), color_at(sheet, cells, place))
    }
  }
}

pub proof fn stopped_places_keep_their_color(
  sheet: Sheet,
  cells: Grid<Cell>,
  later_sheet: Sheet,
  later: Grid<Cell>,
) {
  require later_sheet.has_same_light(sheet)
    and later.width == cells.width
    and later.height == cells.height
  require all_follow(cells.cells.items(), later.cells.items())
  require same_exposure(cells.cells.items(), later.cells.items())
  claim keeps_what_is_stopped(sheet, cells, later_sheet, later)
}

// ## The finished print

const pixels_per_cell = 5
pub const print_width = paper_columns * pixels_per_cell
pub const print_height = paper_rows * pixels_per_cell

// The sheet as it looks when it's dry and in daylight, in rows of packed colors.
pub fn print(sheet: Sheet, cells: Grid<Cell>) -> gpu.Buffer<u32> {
  gpu.Buffer.filled_by(print_width * print_height, at => {
    place = paper_corner + center_of_cell(at % print_width, at / print_width) / pixels_per_cell
    color_at(sheet, cells, place).opaque().to_packed()
  })
}
