// How neighboring cells trade liquid. Both cells on an edge work out the same parcel for it, and
// one adds what the other subtracts, so every cell can be updated at once without a drop being
// lost.
import graphics { Grid }
import ./cell { Amount, Cell, Parcel, capacity, follows, is_stopped_by_stop_bath, whole }

part trade_proof

must only panic explicitly

// A cell has four edges, so no more than a quarter of it may leave by each.
pub const top_speed = whole / 4

// The share of a cell's bath that crosses an edge in one trade.
pub type Speed = i32 where -top_speed <= it <= top_speed

// The flow across a cell's right and bottom edges.
pub data Current { right: Speed = 0, down: Speed = 0 }

// These shares cross every edge in both directions, even when nothing flows. The film's is what
// draws halos.
const bath_mixing = 120
const film_mixing = 260

// The bath drags the film along, this many times slower than itself.
const film_lag = 16

// The amount that goes from `here` to `there`.
fn transfer(here: Amount, there: Amount, speed: Speed, mixing: Speed) -> i32 {
  claim -there <= 4 * result <= here
  claim here - capacity <= 4 * result <= capacity - there
  claim if mixing >= bath_mixing and (speed == 0 or here == 0 or there == 0) {
    seeps(here, there, result)
  }

  carried = (if speed > 0 { here } else { there }) * speed
  wanted = (carried + (here - there) * mixing) / whole
  wanted.clamp(-min(there, capacity - here) / 4, min(here, capacity - there) / 4)
}

// Stop bath spreads faster than developer does. It creeps unevenly, as through the fibers of paper,
// because at one even rate the grid would make each drop a diamond.
fn stop_mixing(at: Int) -> Speed {
  mixed = u32.wrap(at) *% 0x9e3779b1
  200 + i32(((mixed ^ (mixed >> 15)) *% 0x85ebca6b) >> 24) * 3
}

// What cell number `at`, which is `here`, sends to the cell on its right or below it.
fn parcel(at: Int, here: Cell, there: Cell, speed: Speed) -> Parcel {
  // No edge inside the tray is a wall. When nothing flows, each liquid seeps toward the emptier
  // cell.
  claim if speed == 0 {
    seeps(here.bath.fresh, there.bath.fresh, result.bath_fresh)
      and seeps(here.bath.spent, there.bath.spent, result.bath_spent)
      and seeps(here.film.fresh, there.film.fresh, result.film_fresh)
      and seeps(here.film.spent, there.film.spent, result.film_spent)
      and seeps(here.stop, there.stop, result.stop)
  }

  Parcel {
    bath_fresh: transfer(here.bath.fresh, there.bath.fresh, speed, bath_mixing),
    bath_spent: transfer(here.bath.spent, there.bath.spent, speed, bath_mixing),
    film_fresh: transfer(here.film.fresh, there.film.fresh, speed / film_lag, film_mixing),
    film_spent: transfer(here.film.spent, there.film.spent, speed / film_lag, film_mixing),
    stop: transfer(here.stop, there.stop, speed, stop_mixing(at)),
  }
}

// A smaller difference than this may be rounded away.
spec fn seeps(here: Int, there: Int, sent: Int) -> Bool {
  (if here - there >= 50 { sent > 0 }) and if there - here >= 50 { sent < 0 }
}

// Cell number `at`, after it has traded with its four neighbors.
fn traded(cells: [Cell], currents: [Current], width: Size, at: Size) -> Cell {
  require at < cells.size == currents.size and width > 0

  var cell = cells[at]
  (column, current) = (at % width, currents[at])

  // Nothing passes through the tray's walls.
  var left = Parcel {}, above = Parcel {}, right = Parcel {}, below = Parcel {}
  if column > 0 {
    left = parcel(at - 1, cells[at - 1], cell, currents[at - 1].right)
  }

  if at >= width {
    above = parcel(at - width, cells[at - width], cell, currents[at - width].down)
  }

  if column + 1 < width and at + 1 < cells.size {
    right = parcel(at, cell, cells[at + 1], current.right)
  }

  if at + width < cells.size { below = parcel(at, cell, cells[at + width], current.down) }

  cell.receive(Parcel {
    bath_fresh: left.bath_fresh + above.bath_fresh - right.bath_fresh - below.bath_fresh,
    bath_spent: left.bath_spent + above.bath_spent - right.bath_spent - below.bath_spent,
    film_fresh: left.film_fresh + above.film_fresh - right.film_fresh - below.film_fresh,
    film_spent: left.film_spent + above.film_spent - right.film_spent - below.film_spent,
    stop: left.stop + above.stop - right.stop - below.stop,
  })

  cell
}

// Writes to `after` what `before` becomes in one round of trades.
pub fn trade(before: Grid<Cell>, currents: Grid<Current>, edit after: Grid<Cell>) {
  require before.cells.size == currents.cells.size == after.cells.size

  spec cells = before.cells.items()
  claim after.width == old after.width and after.height == old after.height
  claim every kind: Liquid { total(after.cells.items(), kind) == total(cells, kind) }
  claim every at, cell in after.cells.items() {
    cell.silver == cells[at].silver
      and cell.exposure == cells[at].exposure
      and follows(cells[at], cell)
      and is_stopped_by_stop_bath(cells[at], cell)
  }

  claim spreads_next_door(cells, after.cells.items(), before.width)

  after.cells.each((at, edit cell) => {
    cell = traded(before.cells.items(), currents.cells.items(), before.width, at)
  })

  prove every kind: Liquid { total(after.cells.items(), kind) == total(cells, kind) } by {
    conserves(cells, currents.cells.items(), before.width, after.cells.items(), kind)
  }
}

pub type Liquid = fresh | spent | stop

pub spec fn held(cell: Cell, kind: Liquid) -> Int {
  match kind {
    :fresh => cell.bath.fresh + cell.film.fresh
    :spent => cell.bath.spent + cell.film.spent
    :stop => cell.stop
  }
}

pub spec fn total(cells: [Cell], kind: Liquid) -> Int { cells.sum(cell => held(cell, kind)) }

// Liquid only comes from next door, and no current can keep it out of a cell that has none.
pub spec fn spreads_next_door(before: [Cell], after: [Cell], width: Size) -> Bool {
  require width > 0

  after.size == before.size and every kind: Liquid {
    every at, cell in after {
      held(before[at], kind) > 0
        or if held(cell, kind) > 0 {
          is_beside(before, width, at, kind, 1)
        } else {
          not is_beside(before, width, at, kind, 100)
        }
    }
  }
}

// Whether a cell that shares an edge with number `at` holds at least this much of a liquid.
spec fn is_beside(cells: [Cell], width: Size, at: Int, kind: Liquid, amount: Int) -> Bool {
  require width > 0

  (at % width > 0 and holds(cells, at - 1, kind, amount))
    or (at % width < width - 1 and holds(cells, at + 1, kind, amount))
    or holds(cells, at - width, kind, amount)
    or holds(cells, at + width, kind, amount)
}

spec fn holds(cells: [Cell], at: Int, kind: Liquid, amount: Int) -> Bool {
  0 <= at < cells.size and held(cells[at], kind) >= amount
}
