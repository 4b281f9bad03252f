// The whole tray. Other modules can only change it through these methods, so the rules here hold
// whatever currents, light or pouring they ask for.
import graphics { Extent, Grid }
import ./cell {
  Amount, Cell, Chemical, Share, Silver, can_darken, follows, full_exposure, is_poured,
  is_poured_off, is_stopped_by_stop_bath,
}
import ./trade { Current, Liquid, held, spreads_next_door, total, trade }

// However often a tray is poured off, no more developer can be spent than the largest has silver.
pub const most_spent = 16384 * 16384 * full_exposure
pub type Gone = Int where 0 <= it <= most_spent

// Each round of trades works out the new cells from the old, so the two grids take turns.
// `spent_poured_off` is the spent developer that has left the tray from each cell.
pub type Tray {
  pub readonly grid: Grid<Cell>,
  spare: Grid<Cell>,
  pub readonly spent_poured_off: Grid<Gone>,
}
  where grid.width == spare.width == spent_poured_off.width
    and grid.height == spare.height == spent_poured_off.height
  // There's always exactly one unit of spent developer for each unit of dark silver, either in the
  // tray or poured off.
  claim every method {
    if (old self).is_balanced() { @is_balanced() }
  }
  claim every method except [pour_off] { identical(@spent_poured_off, old @spent_poured_off) }
  // No cell ever fades, and none that has been stopped ever changes its shade.
  claim every method {
    all_follow((old self).grid.cells.items(), @grid.cells.items())
  }
  // A cell only becomes stopped when there's stop bath in it.
  claim every method {
    every at, cell in @grid.cells.items() {
      is_stopped_by_stop_bath((old self).grid.cells.items()[at], cell)
    }
  }
  claim every method {
    none_stopped_without_stop_bath((old self).grid.cells.items(), @grid.cells.items())
  }
  // Stop bath is neither made nor lost, from when it's poured in until it's poured off.
  claim every method except [pour, pour_off] {
    total(@grid.cells.items(), :stop) == total((old self).grid.cells.items(), :stop)
  }
  // Only pouring off takes liquid out.
  claim every method except [pour_off] {
    loses_no_liquid((old self).grid.cells.items(), @grid.cells.items())
  }
  // Only light changes how dark a cell may get.
  claim every method except [expose] {
    same_exposure((old self).grid.cells.items(), @grid.cells.items())
  }
  // Only developing darkens a cell.
  claim every method except [develop] {
    every at, cell in @grid.cells.items() {
      cell.silver == (old self).grid.cells.items()[at].silver
    }
  }
  // Only pouring adds developer, and until it's poured off it's still fresh or has darkened silver.
  claim every method except [pour, pour_off] {
    developer_in(@grid.cells.items()) == developer_in((old self).grid.cells.items())
  }

spec fn silver_in(cells: [Cell]) -> Int { cells.sum(cell => cell.silver) }
pub spec fn developer_in(cells: [Cell]) -> Int { total(cells, :fresh) + silver_in(cells) }

pub spec fn Tray.is_balanced(self) -> Bool {
  total(@grid.cells.items(), :spent) + @spent_poured_off.cells.items().sum(amount => amount)
    == silver_in(@grid.cells.items())
}

pub spec fn loses_no_liquid(before: [Cell], after: [Cell]) -> Bool {
  total(after, :fresh) + total(after, :spent) >= total(before, :fresh) + total(before, :spent)
    and total(after, :stop) >= total(before, :stop)
}

pub spec fn all_follow(before: [Cell], after: [Cell]) -> Bool {
  after.size == before.size and every at, cell in after { follows(before[at], cell) }
}

pub spec fn same_exposure(before: [Cell], after: [Cell]) -> Bool {
  after.size == before.size and every at, cell in after { cell.exposure == before[at].exposure }
}

// Where there's no stop bath at all, no more cells get stopped.
pub spec fn none_stopped_without_stop_bath(before: [Cell], after: [Cell]) -> Bool {
  after.size == before.size
    and if total(after, :stop) == 0 {
      every at, cell in after { cell.is_stopped == before[at].is_stopped }
    }
}

// No light or liquid has reached any cell.
pub spec fn is_blank(cells: [Cell]) -> Bool {
  every cell in cells { cell == Cell() }
}

// No cell was passed over: each has darkened, or else it can't.
pub spec fn none_idle(before: [Cell], after: [Cell]) -> Bool {
  after.size == before.size
    and every at, cell in after { cell.silver > before[at].silver or not can_darken(cell) }
}

pub fn Tray.new(width: Extent, height: Extent) -> Tray {
  claim developer_in(result.grid.cells.items()) == 0 and result.is_balanced()
  claim is_blank(result.grid.cells.items())

  dry = Grid.filled(width, height, Cell())
  Tray { grid: dry, spare: dry, spent_poured_off: Grid.filled(width, height, Gone(0)) }
}

// Each cell gets just the light that falls on it, and none is stopped by it.
pub spec fn gets_light(before: Grid<Cell>, after: Grid<Cell>, light: Grid<Silver>) -> Bool {
  after.cells.size == before.cells.size and every at, cell in after.cells.items() {
    dose = light.at(at % after.width, at / after.width)
    cell.exposure == min(before.cells.items()[at].exposure + dose, full_exposure)
      and cell.is_stopped == before.cells.items()[at].is_stopped
  }
}

pub fn Tray.expose(edit self, light: Grid<Silver>) {
  claim gets_light(old @grid, @grid, light)

  @grid.update((x, y, edit cell) => cell.expose(light.at(x, y)))
  proof cell_by_cell((old self).grid.cells.items(), @grid.cells.items(), :spent, -1)
}

// A stream from a jug, in cells. `amount` is what lands at its middle, and less does near its rim.
pub data Stream { chemical: Chemical, x: Place, y: Place, radius: Radius, amount: Amount }
pub type Place = i32 where 0 <= it <= 16384
pub type Radius = i32 where 1 <= it <= 32

fn Stream.amount_at(self, x: Place, y: Place) -> Amount {
  claim result <= @amount
  claim if x == @x and y == @y { result == @amount }
  claim if (x - @x) * (x - @x) + (y - @y) * (y - @y) >= @radius * @radius { result == 0 }

  reach = @radius * @radius
  distance = (x - @x) * (x - @x) + (y - @y) * (y - @y)
  if distance >= reach { 0 } else { @amount * (reach - distance) / reach }
}

// Each cell gets just what lands on it.
pub spec fn gets_stream(before: Grid<Cell>, after: Grid<Cell>, stream: Stream) -> Bool {
  after.cells.size == before.cells.size and every at, cell in after.cells.items() {
    amount = stream.amount_at(i32(at % after.width), i32(at / after.width))
    is_poured(before.cells.items()[at], cell, stream.chemical, amount)
  }
}

pub fn Tray.pour(edit self, stream: Stream) {
  claim gets_stream(old @grid, @grid, stream)

  // Neither jug changes how much there is of the other's liquid.
  claim match stream.chemical {
    :developer => total(@grid.cells.items(), :stop) == total((old self).grid.cells.items(), :stop)
    :stop_bath => developer_in(@grid.cells.items()) == developer_in((old self).grid.cells.items())
  }

  @grid.update((x, y, edit cell) => cell.pour(stream.chemical, stream.amount_at(i32(x), i32(y))))
  proof cell_by_cell((old self).grid.cells.items(), @grid.cells.items(), :spent, -1)
}

pub spec fn all_poured_off(before: [Cell], after: [Cell]) -> Bool {
  after.size == before.size and every at, cell in after { is_poured_off(before[at], cell) }
}

pub fn Tray.pour_off(edit self) {
  claim all_poured_off((old self).grid.cells.items(), @grid.cells.items())

  spec cells = (old self).grid.cells.items()
  spec gone = (old self).spent_poured_off.cells.items()
  proof if (old self).is_balanced() { spent_is_bounded(cells, gone) }

  @spent_poured_off.update((x, y, edit amount) => { amount += @grid.at(x, y).bath.spent })
  @grid.update((_, _, edit cell) => cell.pour_off())
  proof if (old self).is_balanced() {
    spent_is_moved(cells, @grid.cells.items(), gone, @spent_poured_off.cells.items())
  }
}

pub fn Tray.flow(edit self, currents: Grid<Current>) {
  require currents.cells.size == @grid.cells.size
  claim spreads_next_door((old self).grid.cells.items(), @grid.cells.items(), @grid.width)

  trade(@grid, currents, edit @spare)
  swap(edit @grid, edit @spare)
}

pub fn Tray.develop(edit self, stirring: Grid<Share>, rounding: Share) {
  spec before = (old self).grid.cells.items()
  claim none_idle(before, @grid.cells.items())

  // Every cell is treated alike, wherever it lies.
  claim every at, cell in @grid.cells.items() {
    cell == developed(before[at], stirring.at(at % @grid.width, at / @grid.width), rounding)
  }

  // Exposed paper doesn't stay white under fresh developer, unless it has been stopped.
  claim every at, was in before {
    if was.silver < was.exposure and was.fresh() > 0 and was.spent() == 0 and not was.is_stopped {
      @grid.cells.items()[at].silver > was.silver
    }
  }

  @grid.update((x, y, edit cell) => {
    cell.soak(stirring.at(x, y))
    cell.develop(stirring.at(x, y), rounding)
  })

  proof cell_by_cell((old self).grid.cells.items(), @grid.cells.items(), :spent, -1)
  proof cell_by_cell((old self).grid.cells.items(), @grid.cells.items(), :fresh, 1)
}

// What one cell would become by itself. Only the claim above uses this.
fn developed(take cell: Cell, stirring: Share, rounding: Share) -> Cell {
  cell.soak(stirring)
  cell.develop(stirring, rounding)
  cell
}

// If a liquid changes in step with the silver in each cell, then it does so in the whole tray.
proof fn cell_by_cell(before: [Cell], after: [Cell], kind: Liquid, sign: Int) {
  require before.size == after.size and (sign == 1 or sign == -1)
  require every at, cell in after {
    held(cell, kind) + sign * cell.silver == held(before[at], kind) + sign * before[at].silver
  }

  claim total(after, kind) + sign * silver_in(after)
    == total(before, kind) + sign * silver_in(before)
}

// If the spent developer that leaves each cell is counted as gone, then so is the whole tray's.
proof fn spent_is_moved(before: [Cell], after: [Cell], gone_before: [Gone], gone_after: [Gone]) {
  require before.size == after.size == gone_before.size == gone_after.size
  require every at, cell in after {
    held(cell, :spent) + gone_after[at] == held(before[at], :spent) + gone_before[at]
  }

  claim total(after, :spent) + gone_after.sum(amount => amount)
    == total(before, :spent) + gone_before.sum(amount => amount)

  if after.size > 0 {
    last = after.size - 1
    spent_is_moved(before[..last], after[..last], gone_before[..last], gone_after[..last])
  }
}

// No one cell accounts for more spent developer than the whole tray has silver.
proof fn spent_is_bounded(cells: [Cell], gone: [Gone]) {
  require cells.size == gone.size <= 16384 * 16384
  require total(cells, :spent) + gone.sum(amount => amount) == silver_in(cells)
  claim every at, cell in cells { gone[at] + cell.bath.spent <= most_spent }
}
