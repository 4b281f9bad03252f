import ./cell { capacity, full_exposure }

fn tally_of(each: Cell) -> Tally { add_up(count_rows(Grid.filled(columns, rows, each)).items()) }

test "a tray that's full to the brim is counted exactly" {
  var each = Cell()
  each.expose(full_exposure)
  each.pour(:developer, capacity)
  each.soak(0)
  each.pour(:developer, capacity)
  each.develop(0, 0)

  // That one step darkened 6 units in each of 62,208 cells.
  expect tally_of(each) == Tally { fresh: 62_208 * 1_016_378, spent: 373_248, silver: 373_248 }
}

test "only the paper's cells count toward stopping, and one that's missed isn't rounded away" {
  var each = Cell()
  each.pour(:stop_bath, 1)
  expect tally_of(each).stopped == 42_240 and tally_of(each).percent_stopped() == 100
  expect Tally { stopped: 42_239 }.percent_stopped() == 99
}
