import ./cell { Share, Silver, full_exposure, rounding_at }

// A cell that was given this much light, and then this many steps in well stirred developer.
fn developed(exposure: Silver, steps: Int) -> Cell {
  var cell = Cell()
  cell.expose(exposure)
  cell.pour(:developer, 250_000)
  for step in 0..steps {
    cell.soak(100)
    cell.develop(100, rounding_at(step))
  }

  cell
}

fn lit(amount: F32) -> Sheet {
  var sheet = Sheet(1)
  sheet.expose([], amount)
  sheet
}

// The green channel, in a tray whose cells are all alike.
fn shade(sheet: Sheet, each: Cell, place: Vec2) -> F32 {
  color_at(sheet, Grid.filled(1, 1, each), place).g
}

test "a speck goes from white to the shade of its own light, whatever its cell's exposure" {
  (half, dark, place) = (lit(0.5), lit(0), vec2(100.3, 80.9))
  for exposure in [Silver(300), 25_000, full_exposure] {
    (partly, fully) = (developed(exposure, 200), developed(exposure, 3600))
    expect shade(half, developed(exposure, 0), place) == 0.88
    expect shade(dark, fully, place) == 0.88

    // Half the light gives 0.88 * exp(-4.9 * 0.37), and the grain moves that density by up to 7%.
    expect 0.126 < shade(half, fully, place) < 0.164
    expect shade(half, fully, place) < shade(half, partly, place) < 0.88
  }
}

test "a cell's silver shows at its own middle, and fades out toward its neighbors'" {
  var cells = Grid.filled(4, 3, developed(1000, 0))
  black = developed(1000, 3600)
  cells.update((x, y, edit cell) => if x == 2 and y == 1 { cell = black })
  places = [vec2(2.5, 1.5), vec2(2.25, 1.5), vec2(2.5, 2), vec2(3, 0.75), vec2(1.5, 1.5)]
  shares = places.map(place => darkness_of(1, blend(cells, spot_at(place))))
  expect shares == [1, 0.75, 0.5, 0.125, 0]
}
