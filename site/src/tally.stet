// Counting what's in the tray. Each figure is added up on its own, so the page's ledger shows the
// rules at work and doesn't just assume them.
import gpu
import graphics { Grid }
import ./cell { Cell, film_volume }
import ./layout { center_of_cell, columns, is_on_paper, rows }

// The GPU adds up each row, which fits in 32 bits, and the page adds up the rows.
// `stopped` counts cells of the paper.
pub data RowTally { fresh: i32 = 0, spent: i32 = 0, silver: i32 = 0, stopped: i32 = 0 }
pub data Tally { fresh: Int = 0, spent: Int = 0, silver: Int = 0, stopped: Int = 0 }

pub fn count_rows(cells: Grid<Cell>) -> gpu.Buffer<RowTally> {
  gpu.Buffer.filled_by(rows, y => {
    var row = RowTally {}
    for x in 0..columns {
      cell = cells.at(x, y)
      row.fresh += cell.fresh()
      row.spent += cell.spent()
      row.silver += cell.silver
      if cell.is_stopped and is_on_paper(center_of_cell(x, y)) { row.stopped += 1 }
    }

    row
  })
}

pub fn add_up(counted: [RowTally]) -> Tally {
  Tally {
    fresh: counted.sum(row => row.fresh),
    spent: counted.sum(row => row.spent),
    silver: counted.sum(row => row.silver),
    stopped: counted.sum(row => row.stopped),
  }
}

// This is 100 only when every cell of the paper has been stopped.
pub fn Tally.percent_stopped(self) -> Int {
  @stopped * 100 / (layout.paper_columns * layout.paper_rows)
}

// Whether there's enough developer to cover the paper well.
pub fn Tally.is_flooded(self) -> Bool { @fresh + @spent > columns * rows * film_volume * 4 }
