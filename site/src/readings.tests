import ./cell { Silver }
import ./samples { cell_with }
import ./layout { columns, rows }

// These cells come first, in the top row, and the rest of the paper had no light.
fn readings_of(first: [(Silver, Silver)]) -> Readings {
  cells = first.map(((light, silver)) => cell_with(light, silver))
  Readings.of_paper(cells + List.filled(cell_count - cells.size, Cell()), 100)
}

expect percent_of(1, 200) == 1 and percent_of(1, 201) == 0 and percent_of(199, 200) == 100
expect percent_of(0, 0) is none

test "a reading is rounded to the nearest percent, halves up" {
  read = readings_of([(50_000, 16_750), (49_750, 16_749), (49_749, 250), (249, 249)])
  expect List.filled_by(4, x => read.at(Spot { x, y: 0 })).map(it => (it.light, it.silver))
    == [(100, 34), (100, 33), (99, 1), (0, 0)]
}

test "readings start at the paper's top left corner, and leave out the floor around it" {
  var tray = Grid.filled(columns, rows, Cell())
  tray.update((x, y, edit each) => {
    each.expose(if layout.is_on_paper(x, y) { i32((x + 3 * y) % 100 * 500) } else { 50_000 })
  })

  read = Readings.of_paper(paper_in(tray).items(), 100)
  spots = [
    Spot { x: 0, y: 0 },
    Spot { x: 239, y: 0 },
    Spot { x: 1, y: 175 },
    Spot { x: 239, y: 175 },
  ]
  expect spots.map(spot => read.at(spot).light) == [84, 23, 10, 48]
}

test "Developed goes by the totals, before any rounding" {
  expect readings_of([(50_000, 10_000), (10_000, 10_000)]).developed == 33
  expect readings_of([(700, 200), (100, 100)]).developed == 38
}

test "Open paper takes in every cell with the highest light reading, and no other" {
  read = readings_of([(5000, 0), (12_500, 9000), (12_249, 12_249), (12_250, 4000), (12_700, 6000)])
  expect read.open_paper() == (8, 18)
}

test "paper that no light reached has no Developed or Open paper, but the faintest light counts" {
  (dark, faint) = (readings_of([]), readings_of([(2, 1)]))
  expect dark.developed is none and dark.open_paper() is none and dark.exposure == 100
  expect faint.developed == 50 and faint.open_paper() == (0, 0)
}

test "stored readings come back the same, and are refused if a silver is above its light" {
  read = readings_of([(38_500, 16_500)])
  var stored = bytes.encode(read)
  expect bytes.try_decode<Readings>(stored) == read
  stored[stored.find_bytes([33, 0, 0, 0]) else panic("that's the silver")] = 78
  expect bytes.try_decode<Readings>(stored) is none
}
