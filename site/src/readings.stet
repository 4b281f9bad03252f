// What a densitometer reads from a finished print. Places here are the paper's own cells, from
// (0, 0) at its top left.
import bytes { Bytes }
import gpu
import graphics { Grid }
import ./cell { Cell, full_exposure }
import ./layout { first_paper_column, first_paper_row, paper_columns, paper_rows }

pub const cell_count = paper_columns * paper_rows

pub type Column = Int where 0 <= it < paper_columns
pub type Row = Int where 0 <= it < paper_rows
pub data Spot { x: Column, y: Row }

// The spot goes no further than the paper's edge.
pub fn Spot.nearest(x: Int, y: Int) -> Spot {
  claim every spot: Spot {
    (result.x - x).abs() <= (spot.x - x).abs() and (result.y - y).abs() <= (spot.y - y).abs()
  }

  Spot { x: x.clamp(0, paper_columns - 1), y: y.clamp(0, paper_rows - 1) }
}

// The line of cells through the spot that a graph follows.
pub table Track | label: Str | length: Int {
  row           | "Row"      | paper_columns
  column        | "Column"   | paper_rows
}

pub fn Track.place_of(self, spot: Spot) -> Int {
  if self is :row { spot.x } else { spot.y }
}

// To the nearest whole percent, halves up. It's none for a share of nothing.
pub fn percent_of(part: Int, whole: Int) -> Int? {
  claim (result is none) == (whole <= 0)
  claim if part >= 0 and result is some(percent) { is_nearest(percent, part, whole) }

  if whole <= 0 { none } else { (part * 200 + whole) / (whole * 2) }
}

pub fn percent_or_dash(percent: Int?) -> Text { percent.map(it => "{it}%") else "–" }

spec fn is_nearest(percent: Int, part: Int, whole: Int) -> Bool {
  -whole <= 2 * (part * 100 - percent * whole) < whole
}

// Both are percentages of a full exposure.
pub data Reading { light: Int, silver: Int }

// `light` and `silver` have a percentage for each cell, in rows. They're bytes, since every print
// on the line keeps them in memory. `developed` is none if no light reached the paper.
pub type Readings {
  pub readonly exposure: Int,
  pub readonly developed: Int?,
  light: List<u8>,
  silver: List<u8>,
}
  claim @light.size == cell_count and @silver.size == cell_count
  claim every at in 0..cell_count { @silver[at] <= @light[at] <= 100 }

pub Readings is Bytes

// A copy of the paper's cells, in rows, which a new sheet can't change while it's being read back.
pub fn paper_in(tray: Grid<Cell>) -> gpu.Buffer<Cell> {
  claim is_paper_in(result.items(), tray)

  gpu.Buffer.filled_by(cell_count, at => {
    tray.at(first_paper_column + at % paper_columns, first_paper_row + at / paper_columns)
  })
}

// The paper's corner is at (24, 20) in the tray.
pub spec fn is_paper_in(paper: [Cell], tray: Grid<Cell>) -> Bool {
  paper.size == cell_count
    and every spot: Spot { cell_at(paper, spot) == tray.at(24 + spot.x, 20 + spot.y) }
}

spec fn cell_at(paper: [Cell], spot: Spot) -> Cell { paper[spot.y * 240 + spot.x] }

// `exposure` is the enlarger's figure, which the cells can't tell.
pub fn Readings.of_paper(paper: [Cell], exposure: Int) -> Readings {
  require paper.size == cell_count
  claim result.exposure == exposure
  claim every spot: Spot {
    is_nearest(result.at(spot).light, cell_at(paper, spot).exposure, full_exposure)
      and is_nearest(result.at(spot).silver, cell_at(paper, spot).silver, full_exposure)
  }

  // Developed goes by the cells' own amounts, and not by their rounded readings.
  claim match result.developed {
    some(percent) =>
      is_nearest(percent, paper.sum(cell => cell.silver), paper.sum(cell => cell.exposure))
    none => paper.all(cell => cell.exposure == 0)
  }

  Readings {
    exposure,
    developed: percent_of(paper.sum(cell => cell.silver), paper.sum(cell => cell.exposure)),
    light: paper.map(cell => percent_of_full(cell.exposure)),
    silver: paper.map(cell => percent_of_full(cell.silver)),
  }
}

fn percent_of_full(amount: cell.Silver) -> u8 {
  u8(percent_of(amount, full_exposure) else panic("a full exposure isn't nothing"))
}

pub fn Readings.at(self, spot: Spot) -> Reading {
  claim 0 <= result.silver <= result.light <= 100

  at = spot.y * paper_columns + spot.x
  Reading { light: @light[at], silver: @silver[at] }
}

pub fn Readings.along(self, track: Track, spot: Spot) -> List<Reading> {
  claim result.size == (if track is :row { 240 } else { 176 })
  claim every other: Spot {
    (if track is :row and other.y == spot.y { result[other.x] == @at(other) })
      and (if track is :column and other.x == spot.x { result[other.y] == @at(other) })
  }

  // The graph agrees with the spot's readings where it marks it.
  claim result[track.place_of(spot)] == @at(spot)

  match track {
    :row => List.filled_by(paper_columns, x => @at(Spot { ..spot, x }))
    :column => List.filled_by(paper_rows, y => @at(Spot { ..spot, y }))
  }
}

// The least and most silver among the cells with the highest light reading.
pub fn Readings.open_paper(self) -> (Int, Int)? {
  claim (result is none) == (@developed is none)
  claim if result is some((least, most)) {
    any highest in 0..=100 { @spans(cell_count, highest, least, most) }
  }

  if @developed is none { return none }
  var highest = @light[0], least = @silver[0], most = @silver[0]
  for at in 1..cell_count {
    invariant @spans(at, highest, least, most)

    (light, silver) = (@light[at], @silver[at])
    if light > highest {
      (highest, least, most) = (light, silver, silver)
    } else if light == highest {
      (least, most) = (min(least, silver), max(most, silver))
    }
  }

  (least, most)
}

// None of the first `count` cells has more light than `highest`. Those that have as much run from
// `least` silver to `most`.
spec fn Readings.spans(self, count: Int, highest: Int, least: Int, most: Int) -> Bool {
  (every at in 0..count {
    @light[at] < highest or (@light[at] == highest and least <= @silver[at] <= most)
  })
    and (any at in 0..count { @light[at] == highest and @silver[at] == least })
    and (any at in 0..count { @light[at] == highest and @silver[at] == most })
}
