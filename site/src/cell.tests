fn soaked(exposure: Silver) -> Cell {
  var cell = Cell()
  cell.expose(exposure)
  cell.pour(:developer, 250_000)
  cell.soak(0)
  cell
}

// There are 60 steps in a second.
fn after(take cell: Cell, seconds: Int, stirring: Share) -> Cell {
  for step in 0..seconds * 60 {
    cell.soak(stirring)
    cell.develop(stirring, rounding_at(step))
  }

  cell
}

test "dry paper drinks one film's worth from the bath" {
  cell = soaked(0)
  expect cell.film == Developer { fresh: film_volume }
  expect cell.bath == Developer { fresh: 250_000 - film_volume }
}

test "a still cell starves at gray, under a bath that's still fresh" {
  cell = after(soaked(full_exposure), 60, 0)
  expect cell.silver == film_volume
  expect cell.film.fresh == 0 and cell.bath.spent == 0
}

test "a stirred cell gets as dark as its exposure" (exposure: Silver) {
  expect after(soaked(exposure), 60, 100).silver == exposure
}

test "the picture hides for two seconds, and is well under way after eight" {
  expect after(soaked(full_exposure), 2, 100).silver < full_exposure / 20
  expect after(soaked(full_exposure), 8, 0).silver > full_exposure / 5
}

test "one drop of stop bath freezes a cell, however much developer follows" {
  var cell = after(soaked(full_exposure), 3, 0)
  frozen_at = cell.silver
  cell.pour(:stop_bath, 1)
  cell.pour(:developer, capacity)
  expect after(cell, 10, whole).silver == frozen_at > 0
}

test "developer and stop bath are poured side by side, up to the brim" {
  var cell = Cell()
  cell.pour(:stop_bath, 70)
  cell.pour(:developer, 500)
  expect cell.stop == 70 and cell.bath == Developer { fresh: 500 }
  cell.pour(:stop_bath, capacity)
  expect cell.stop == capacity and cell.bath == Developer { fresh: 500 }
}

test "a smooth gray comes up smoothly" {
  shades = List.filled_by(60, k => after(soaked(i32(14_000 + k * 100)), 7, 70).silver)
  expect every k in 1..60 { (shades[k] - shades[k - 1]).abs() < 400 }
}

test "pouring off takes every kind of liquid but the film, and a stopped cell stays stopped" {
  var cell = after(soaked(full_exposure), 5, 100)
  cell.pour(:stop_bath, 70)
  before = cell
  expect before.bath.fresh > 0 and before.bath.spent > 0 and before.film.spent > 0
  cell.pour_off()
  expect cell.bath == Developer {} and cell.stop == 0 and cell.film == before.film
  expect after(cell, 10, whole).silver == before.silver
}
