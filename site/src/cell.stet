// The chemistry of one small square of the tray. It's all in whole numbers, so nothing is ever lost
// to rounding, and they're 32 bits wide because a GPU is quick with those.
//
// A cell's liquid is in two layers. The bath is deep, and flows. The film is a thin skin that
// clings to the paper, and it's all that the silver can drink from. Only movement swaps one for the
// other, which is why a still tray starves its dark areas though there's fresh developer just above
// them.

must only panic explicitly

pub const capacity = 1_000_000

// The film holds about a third of the developer that it takes to reach black.
pub const film_volume = 16_384
pub const full_exposure = 50_000

// A Share is a fraction, counted in parts of this.
pub const whole = 4096

// Anything rougher than this, such as a brush, scrubs developer into the paper and hurries it.
const hard_stirring = 128

pub type Amount = i32 where 0 <= it <= capacity
pub type Silver = i32 where 0 <= it <= full_exposure
pub type Share = i32 where 0 <= it <= whole

pub data Developer { fresh: Amount = 0, spent: Amount = 0 }

// `exposure` is the silver that light has reached, and `silver` is the part of it that has
// darkened.
pub type Cell {
  pub readonly bath: Developer = Developer {},
  pub readonly film: Developer = Developer {},
  pub readonly stop: Amount = 0,
  pub readonly exposure: Silver = 0,
  pub readonly silver: Silver = 0,
  pub readonly is_stopped: Bool = false,
}
  // A cell is never darker than its exposure allows.
  claim @silver <= @exposure
  // The least trace of stop bath stops a cell.
  claim if @stop > 0 { @is_stopped }
  claim every method { follows(old self, self) }
  claim every method { is_stopped_by_stop_bath(old self, self) }

// Silver never fades, and a cell that has been stopped stays stopped and gets no darker.
pub spec fn follows(before: Cell, after: Cell) -> Bool {
  after.silver >= before.silver
    and if before.is_stopped { after.is_stopped and after.silver == before.silver }
}

// Nothing but stop bath stops a cell.
pub spec fn is_stopped_by_stop_bath(before: Cell, after: Cell) -> Bool {
  after.is_stopped == (before.is_stopped or after.stop > 0)
}

pub fn Cell.new() -> Cell {
  claim result.fresh() == 0 and result.spent() == 0 and result.stop == 0
  claim result.exposure == 0 and not result.is_stopped

  Cell {}
}

pub fn Cell.fresh(self) -> i32 { @bath.fresh + @film.fresh }
pub fn Cell.spent(self) -> i32 { @bath.spent + @film.spent }

// How much liquid stands over the film.
pub fn Cell.depth(self) -> i32 { @bath.fresh + @bath.spent + @stop }

// ## Light and pouring

pub fn Cell.expose(edit self, light: Silver) {
  claim @exposure == min(old @exposure + light, full_exposure)
  claim identical(self, Cell { ..old self, exposure: @exposure })

  @exposure = min(@exposure + light, full_exposure)
}

pub type Chemical = developer | stop_bath

// A pour adds all that there's room for of its own liquid, and leaves everything else alone.
pub spec fn is_poured(before: Cell, after: Cell, chemical: Chemical, amount: Int) -> Bool {
  (developer, stop_bath) = if chemical is :developer { (amount, 0) } else { (0, amount) }
  after.bath.fresh == min(before.bath.fresh + developer, capacity)
    and after.stop == min(before.stop + stop_bath, capacity)
    and after.is_stopped == (before.is_stopped or stop_bath > 0)
    and after.bath.spent == before.bath.spent
    and after.film == before.film
    and after.exposure == before.exposure
    and after.silver == before.silver
}

// Whatever the cell has no room for stays in the jug.
pub fn Cell.pour(edit self, chemical: Chemical, amount: Amount) {
  claim is_poured(old self, self, chemical, amount)
  claim @silver == old @silver and @exposure == old @exposure and @spent() == old @spent()
  claim old @fresh() <= @fresh() <= old @fresh() + (if chemical is :developer { amount } else { 0 })
  claim @is_stopped == (old @is_stopped or (chemical is :stop_bath and amount > 0))

  match chemical {
    :developer => @bath.fresh = min(@bath.fresh + amount, capacity)
    :stop_bath => {
      @is_stopped = @is_stopped or amount > 0
      @stop = min(@stop + amount, capacity)
    }
  }
}

// No liquid stands over the film, and all else is as it was.
pub spec fn is_poured_off(before: Cell, after: Cell) -> Bool {
  after.depth() == 0
    and after.film == before.film
    and after.exposure == before.exposure
    and after.silver == before.silver
    and after.is_stopped == before.is_stopped
}

pub fn Cell.pour_off(edit self) {
  claim is_poured_off(old self, self)

  (@bath, @stop) = (Developer {}, 0)
}

// ## Developing

// Lifts a share of the film into the bath, and fills the film up again with what the bath holds.
pub fn Cell.soak(edit self, stirring: Share) {
  claim @fresh() == old @fresh() and @spent() == old @spent()
  claim identical(self, Cell { ..old self, bath: @bath, film: @film })

  // Unused developer gets to the paper, as much of it as the film can hold.
  claim if @spent() == 0 { @film.fresh >= min(@fresh(), film_volume) }

  move(@film.fresh / 2 * stirring / (whole / 2), edit @film.fresh, edit @bath.fresh)
  move(@film.spent / 2 * stirring / (whole / 2), edit @film.spent, edit @bath.spent)

  available = @bath.fresh + @bath.spent
  if available == 0 { return }
  thirst = max(film_volume - @film.fresh - @film.spent, 0)
  fresh_part = thirst * min(@bath.fresh * 1024 / available, 1024) / 1024
  move(fresh_part, edit @bath.fresh, edit @film.fresh)
  move(thirst - fresh_part, edit @bath.spent, edit @film.spent)
}

// Moves as much of `wanted` as `from` has, and as `to` has room for.
fn move(wanted: i32, edit from: Amount, edit to: Amount) {
  amount = wanted.clamp(0, min(from, capacity - to))
  from -= amount
  to += amount
}

pub spec fn can_darken(cell: Cell) -> Bool {
  not cell.is_stopped
    and cell.silver < cell.exposure
    and cell.film.fresh > 0
    and cell.film.spent < capacity
}

// `rounding` is added to the amount before it's rounded down. It should vary from step to step, or
// else a smooth gray would split into blotches.
pub fn Cell.develop(edit self, stirring: Share, rounding: Share) {
  // Each unit of silver that darkens turns exactly one unit of fresh developer into a spent one.
  claim old @film.fresh - @film.fresh == @silver - old @silver
  claim @film.spent - old @film.spent == @silver - old @silver
  claim identical(self, Cell { ..old self, film: @film, silver: @silver })

  // It darkens whenever it can, and never otherwise.
  claim (@silver > old @silver) == can_darken(old self)

  if @is_stopped or @silver >= @exposure { return }
  room = min(@exposure - @silver, capacity - @film.spent)
  amount = @pace(stirring, rounding).clamp(0, min(room, @film.fresh))
  @silver += amount
  @film.fresh -= amount
  @film.spent += amount
}

// The rounding for a step. Going by the golden ratio spreads it evenly over any run of steps.
pub fn rounding_at(step: Size) -> Share { i32(step % whole * 2531 % whole) }

// How much silver would darken in one step, if nothing ran out.
fn Cell.pace(self, stirring: Share, rounding: Share) -> i32 {
  claim result > 0

  strength = min(@film.fresh, film_volume) / (film_volume / 256)

  // Dark grains speed up their neighbors, so the picture hides for a few seconds and then comes
  // quickly.
  progress = @silver * 120 / (@exposure + full_exposure / 5)
  scrubbing = max(stirring - hard_stirring, 0) / 2
  eagerness = min(1 + progress * progress / 2, 64) + scrubbing
  fine_pace = max(@exposure - @silver, 0) * strength / 512 * eagerness
  max((fine_pace + rounding) / whole, 1)
}

// ## Trading

// How much of each liquid changes hands. An amount is negative if it goes the other way.
pub data Parcel {
  bath_fresh: i32 = 0,
  bath_spent: i32 = 0,
  film_fresh: i32 = 0,
  film_spent: i32 = 0,
  stop: i32 = 0,
}

pub inline fn Cell.receive(edit self, parcel: Parcel) {
  @bath.fresh += parcel.bath_fresh
  @bath.spent += parcel.bath_spent
  @film.fresh += parcel.film_fresh
  @film.spent += parcel.film_spent
  @stop += parcel.stop
  @is_stopped = @is_stopped or @stop > 0
}
