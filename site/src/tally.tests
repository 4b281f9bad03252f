import ./cell { capacity, full_exposure }

fn count(cells: Grid<Cell>, poured_off: Gone = 0) -> Tally {
  add_up(count_rows(cells, Grid.filled(columns, rows, poured_off)).items())
}

fn tally_of(each: Cell) -> Tally { count(Grid.filled(columns, rows, each)) }

test "a tray that's full to the brim is counted exactly" {
  var each = Cell()
  each.expose(full_exposure)
  each.pour(:developer, capacity)
  each.soak(0)
  each.pour(:developer, capacity)
  each.develop(0, 0)

  // That one step darkened 6 units in each of 62,208 cells.
  expect tally_of(each)
    == Tally { fresh: 62_208 * 1_016_378, spent: 373_248, silver: 373_248, light: 62_208 * 50_000 }
}

test "developer that's been poured off counts as spent, but doesn't flood the tray" {
  counted = count(Grid.filled(columns, rows, Cell()), poured_off: 70_000)
  expect counted == Tally { spent_poured_off: 62_208 * 70_000 } and not counted.is_flooded()
  expect Tally { ..counted, spent: 5 }.spent_in_all() == 62_208 * 70_000 + 5
}

expect Tally { silver: 101, light: 200 }.percent_developed() == 51
expect Tally { fresh: 1000 }.percent_developed() is none

test "only the paper's cells count toward stopping, and one that's missed isn't rounded away" {
  var each = Cell()
  each.pour(:stop_bath, 1)
  expect tally_of(each).stopped == 42_240 and tally_of(each).percent_stopped() == 100
  expect Tally { stopped: 42_239 }.percent_stopped() == 99
}

test "a count isn't full while a corner of the paper is missed, but the floor doesn't matter" {
  var stopped = Cell()
  stopped.pour(:stop_bath, 1)
  corners = [(24, 20), (263, 20), (24, 195), (263, 195)]
  beside = [(23, 20), (264, 20), (24, 19), (24, 196)]
  for (missed_x, missed_y) in corners[..] + beside {
    var cells = Grid.filled(columns, rows, stopped)
    cells.update((x, y, edit cell) => if x == missed_x and y == missed_y { cell = Cell() })
    percent = count(cells).percent_stopped()
    expect percent == if corners.has((missed_x, missed_y)) { 99 } else { 100 }
  }
}
