import gpu

fn grid_of<T: Plain>(width: graphics.Extent, items: [T]) -> Grid<T> {
  var grid = Grid.filled(width, items.size / width, items[0])
  grid.cells = gpu.Buffer.of(items)
  grid
}

fn holding(chemical: cell.Chemical, amount: Amount) -> Cell {
  var made = Cell()
  made.pour(chemical, amount)
  made
}

// Trades once in a tray of three cells by three, in which only one cell is wet.
fn spread(from: Size, wet: Cell, current: Current) -> List<Cell> {
  before = grid_of(3, List.filled_by(9, at => if at == from { wet } else { Cell() }))
  var after = copy before
  trade(before, Grid.filled(3, 3, current), edit after)
  after.cells.items().map(each => each)
}

fn depths(from: Size, current: Current) -> List<i32> {
  spread(from, holding(:developer, whole), current).map(each => each.depth())
}

test "still liquid seeps equally to the four neighbors" {
  expect depths(4, Current {}) == [0, 120, 0, 120, 3616, 120, 0, 120, 0]
}

test "a current carries liquid its own way" {
  expect depths(4, Current { right: 500 }) == [0, 120, 0, 120, 3116, 620, 0, 120, 0]
  expect depths(4, Current { down: -500 }) == [0, 620, 0, 120, 3116, 120, 0, 120, 0]
}

test "nothing goes through a wall, or wraps around to the next row" {
  expect depths(5, Current { right: top_speed }) == [0, 0, 120, 0, 120, 3736, 0, 0, 120]
  expect depths(6, Current { right: -top_speed, down: top_speed })
    == [0, 0, 0, 120, 0, 0, 3856, 120, 0]
}

test "stop bath stops each cell that it seeps into, and no others" {
  stopped = spread(0, holding(:stop_bath, whole), Current {}).map(each => each.is_stopped)
  expect stopped == [true, true, false, true, false, false, false, false, false]
}

test "a cell that's full takes no more" (current: Current) {
  before = Grid.filled(3, 3, holding(:developer, capacity))
  var after = copy before
  trade(before, Grid.filled(3, 3, current), edit after)
  expect after.cells.items().all(each => each.bath.fresh == capacity)
}
