// The proof that the count of stopped cells only reaches the paper's size when none is missed.
part of tally

// How many of the paper's cells are among the first `width` of row y.
spec fn paper_in_row(y: Int, width: Size) -> Int {
  if not is_on_paper(layout.first_paper_column, y) { return 0 }
  (width - layout.first_paper_column).clamp(0, layout.paper_columns)
}

proof fn row_fills_up(cells: Grid<Cell>, y: Int, width: Size) {
  claim 0 <= stopped_in_row(cells, y, width) <= paper_in_row(y, width)
  claim (stopped_in_row(cells, y, width) == paper_in_row(y, width))
    == is_row_stopped(cells, y, width)

  if width > 0 { row_fills_up(cells, y, width - 1) }
}

proof fn rows_fill_up(counted: [RowTally], cells: Grid<Cell>, height: Size) {
  require is_count_of(counted, cells) and height <= rows

  spec stopped = counted[..height].sum(row => row.stopped)
  spec paper = (height - layout.first_paper_row).clamp(0, layout.paper_rows) * layout.paper_columns
  claim 0 <= stopped <= paper
  claim (stopped == paper) == every y in 0..height { is_row_stopped(cells, y, columns) }

  if height > 0 {
    rows_fill_up(counted, cells, height - 1)
    row_fills_up(cells, height - 1, columns)
  }
}
