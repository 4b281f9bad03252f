// Counting what's in the tray. Each figure is added up on its own, so the page's ledger shows the
// rules at work and doesn't just assume them.
import gpu
import graphics { Grid }
import ./cell { Cell, film_volume }
import ./layout { columns, is_on_paper, rows }
import ./readings { percent_of }
import ./tray { Gone, most_spent }

part tally_proof

// The GPU adds up each row, whose cells fit in 32 bits, and the page adds up the rows.
// `stopped` counts cells of the paper. `fresh` and `spent` are what's in the tray.
pub data RowTally {
  fresh: i32 = 0,
  spent: i32 = 0,
  spent_poured_off: Int = 0,
  silver: i32 = 0,
  light: i32 = 0,
  stopped: i32 = 0,
}

// `pour_offs` is how many times the tray had been poured off when it was counted.
pub data Tally {
  fresh: Int = 0,
  spent: Int = 0,
  spent_poured_off: Int = 0,
  silver: Int = 0,
  light: Int = 0,
  stopped: Int = 0,
  pour_offs: Int = 0,
}

pub fn count_rows(cells: Grid<Cell>, spent_poured_off: Grid<Gone>) -> gpu.Buffer<RowTally> {
  claim is_count_of(result.items(), cells)
  claim every y, row in result.items() {
    row.spent_poured_off == sum_of_row(spent_poured_off, y, columns)
  }

  gpu.Buffer.filled_by(rows, y => count_row(cells, spent_poured_off, y))
}

inline fn count_row(cells: Grid<Cell>, spent_poured_off: Grid<Gone>, y: Int) -> RowTally {
  claim counts_row(result, cells, y, columns)
  claim result.spent_poured_off == sum_of_row(spent_poured_off, y, columns)

  var row = RowTally {}
  for x in 0..columns {
    invariant counts_row(row, cells, y, x)
    invariant row.spent_poured_off == sum_of_row(spent_poured_off, y, x)
    invariant 0 <= row.spent_poured_off <= x * most_spent

    cell = cells.at(x, y)
    row.fresh += cell.fresh()
    row.spent += cell.spent()
    row.spent_poured_off += spent_poured_off.at(x, y)
    row.silver += cell.silver
    row.light += cell.exposure
    if cell.is_stopped and is_on_paper(x, y) { row.stopped += 1 }
  }

  row
}

// Every cell is counted, and just once.
pub spec fn is_count_of(counted: [RowTally], cells: Grid<Cell>) -> Bool {
  counted.size == rows and every y, row in counted { counts_row(row, cells, y, columns) }
}

spec fn counts_row(row: RowTally, cells: Grid<Cell>, y: Int, width: Size) -> Bool {
  row.fresh == range_list(0, width).sum(x => cells.at(x, y).fresh())
    and row.spent == range_list(0, width).sum(x => cells.at(x, y).spent())
    and row.silver == range_list(0, width).sum(x => cells.at(x, y).silver)
    and row.light == range_list(0, width).sum(x => cells.at(x, y).exposure)
    and row.stopped == stopped_in_row(cells, y, width)
}

spec fn sum_of_row(amounts: Grid<Gone>, y: Int, width: Size) -> Int {
  range_list(0, width).sum(x => amounts.at(x, y))
}

spec fn stopped_in_row(cells: Grid<Cell>, y: Int, width: Size) -> Int {
  range_list(0, width).count(x => cells.at(x, y).is_stopped and is_on_paper(x, y))
}

spec fn is_row_stopped(cells: Grid<Cell>, y: Int, width: Size) -> Bool {
  every x in 0..width {
    if is_on_paper(x, y) { cells.at(x, y).is_stopped }
  }
}

// A count comes to 100% when all of the paper has been stopped, and never sooner.
pub proof fn is_full_when_all_is_stopped(counted: [RowTally], cells: Grid<Cell>) {
  require is_count_of(counted, cells)
  claim (add_up(counted).percent_stopped() >= 100)
    == every y in 0..rows { is_row_stopped(cells, y, columns) }

  rows_fill_up(counted, cells, rows)
}

pub fn add_up(counted: [RowTally]) -> Tally {
  Tally {
    fresh: counted.sum(row => row.fresh),
    spent: counted.sum(row => row.spent),
    spent_poured_off: counted.sum(row => row.spent_poured_off),
    silver: counted.sum(row => row.silver),
    light: counted.sum(row => row.light),
    stopped: counted.sum(row => row.stopped),
  }
}

// All that the sheet has used, whether or not it's still in the tray.
pub fn Tally.spent_in_all(self) -> Int { @spent + @spent_poured_off }

// This is 100 only when every cell of the paper has been stopped.
pub fn Tally.percent_stopped(self) -> Int {
  @stopped * 100 / (layout.paper_columns * layout.paper_rows)
}

// No light reaches the floor beside the paper, so this is the sheet's own figure.
pub fn Tally.percent_developed(self) -> Int? { percent_of(@silver, @light) }

// Whether there's enough developer to cover the paper well.
pub fn Tally.is_flooded(self) -> Bool { @fresh + @spent > columns * rows * film_volume * 4 }
