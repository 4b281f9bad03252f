import ./trade { Speed }

const width = 5
const height = 4

type Column = i32 where 0 <= it < width
type Row = i32 where 0 <= it < height

type Step =
  | expose(Silver)
  | pour(Chemical, Column, Row, Amount)
  | pour_off
  | flow(Speed, Speed)
  | develop(Share)

fn Tray.take_step(edit self, step: Step) {
  match step {
    :expose(light) => @expose(Grid.filled(width, height, light))
    :pour(chemical, x, y, amount) => @pour(Stream { chemical, x, y, radius: 2, amount })
    :pour_off => @pour_off()
    :flow(right, down) => @flow(Grid.filled(width, height, Current { right, down }))
    :develop(stirring) => @develop(Grid.filled(width, height, stirring), 0)
  }
}

fn Tray.sum(self, part: fn(Cell) -> Int) -> Int { @grid.cells.items().sum(part) }

test "every unit that's poured is accounted for, whatever is done" (steps: List<Step>) {
  var tray = Tray(width, height), poured = 0, spent_gone = 0
  for step in steps {
    fresh_before = tray.sum(each => each.fresh())
    if step is :pour_off {
      poured -= tray.sum(each => each.bath.fresh + each.bath.spent)
      spent_gone += tray.sum(each => each.bath.spent)
    }

    tray.take_step(step)
    if step is :pour(..) { poured += tray.sum(each => each.fresh()) - fresh_before }

    expect tray.spent_poured_off.cells.items().sum(amount => amount) == spent_gone
    expect tray.sum(each => each.spent()) + spent_gone == tray.sum(each => each.silver)
    expect tray.sum(each => each.fresh() + each.spent()) == poured
  }
}

test "a stream lands thickest at its middle, and not beyond its rim" {
  var tray = Tray(width, height)
  tray.pour(Stream { chemical: :developer, x: 3, y: 1, radius: 2, amount: 100 })
  depths = tray.grid.cells.items().map(each => each.depth())
  expect depths[0..5] == [0, 0, 50, 75, 50]
  expect depths[5..10] == [0, 0, 75, 100, 75]
  expect depths[10..15] == [0, 0, 50, 75, 50]
  expect depths[15..20] == [0, 0, 0, 0, 0]
}

test "only the cells that light reached turn dark" {
  var tray = Tray(width, height), light = Grid.filled(width, height, Silver(0))
  light.update((x, y, edit dose) => {
    dose = if x == 3 and y == 1 { 1000 } else { 0 }
  })

  tray.expose(light)
  tray.pour(Stream { chemical: :developer, x: 2, y: 2, radius: 9, amount: 100_000 })
  for _ in 0..1000 { tray.take_step(:develop(0)) }
  expect tray.grid.at(3, 1).silver == 1000 == tray.sum(each => each.silver)
}
