// The proof that a round of trades conserves each liquid.
part of trade

// What cell number `at` sends to its right.
spec fn sent_right(cells: [Cell], currents: [Current], width: Size, at: Int) -> Parcel {
  require currents.size == cells.size and width > 0

  if at < 0 or at >= cells.size - 1 or at % width == width - 1 { return Parcel {} }
  parcel(at, cells[at], cells[at + 1], currents[at].right)
}

spec fn sent_down(cells: [Cell], currents: [Current], width: Size, at: Int) -> Parcel {
  require currents.size == cells.size

  if at < 0 or at >= cells.size - width { return Parcel {} }
  parcel(at, cells[at], cells[at + width], currents[at].down)
}

spec fn carried(parcel: Parcel, kind: Liquid) -> Int {
  match kind {
    :fresh => parcel.bath_fresh + parcel.film_fresh
    :spent => parcel.bath_spent + parcel.film_spent
    :stop => parcel.stop
  }
}

proof fn conserves(cells: [Cell], currents: [Current], width: Size, after: [Cell], kind: Liquid) {
  require width > 0 and cells.size == currents.size == after.size
  require every at, cell in after { cell == traded(cells, currents, width, at) }
  claim total(after, kind) == total(cells, kind)

  places = range_list(0, cells.size)
  before_each = cells.map(cell => held(cell, kind))
  after_each = after.map(cell => held(cell, kind))
  right = places.map(at => carried(sent_right(cells, currents, width, at), kind))
  down = places.map(at => carried(sent_down(cells, currents, width, at), kind))
  prove every at in 0..cells.size {
    after_each[at] == before_each[at] + gain(right, 1, at) + gain(down, width, at)
  } by {
    balances(cells, currents, width, at, kind)
  }

  cancels(before_each, after_each, right, down, width)
}

proof fn balances(cells: [Cell], currents: [Current], width: Size, at: Size, kind: Liquid) {
  require at < cells.size == currents.size and width > 0
  claim held(traded(cells, currents, width, at), kind)
    == held(cells[at], kind)
      + carried(sent_right(cells, currents, width, at - 1), kind)
      + carried(sent_down(cells, currents, width, at - width), kind)
      - carried(sent_right(cells, currents, width, at), kind)
      - carried(sent_down(cells, currents, width, at), kind)
}

// What a cell gains if each one sends its item of `sent` to the cell that's `stride` further on.
spec fn gain(sent: [Int], stride: Size, at: Int) -> Int {
  require 0 <= at < sent.size

  (if at >= stride { sent[at - stride] } else { 0 }) - sent[at]
}

// If nothing is sent past the last cell, then the gains and losses cancel.
proof fn cancels(before: [Int], after: [Int], right: [Int], down: [Int], width: Size) {
  require before.size == after.size == right.size == down.size
  require every at in max(right.size - 1, 0)..right.size { right[at] == 0 }
  require every at in max(down.size - width, 0)..down.size { down[at] == 0 }
  require every at in 0..before.size {
    after[at] == before[at] + gain(right, 1, at) + gain(down, width, at)
  }

  claim after.sum() == before.sum()

  // The first `done` cells have lost only what they've sent to later ones.
  prove every done in 0..before.size + 1 {
    after[..done].sum()
      == before[..done].sum()
        - right[..done].sum()
        + right[..max(done - 1, 0)].sum()
        - down[..done].sum()
        + down[..max(done - width, 0)].sum()
  }
}
