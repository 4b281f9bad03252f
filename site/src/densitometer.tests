// The light table, with prints of the first six things that are really developed. They're made on
// the CPU, which is much quicker than a page's GPU in software, and then stored for the page.
import test_tabs { open_tab }
import ./helpers { click_cell, compare_with, curve, exposures, labels, readout, reload }
import ./readings { Readings, paper_in }
import ./samples { store }
import ./tally
import ./world { World }

fn run(edit world: World, steps: Int) {
  for _ in 0..steps { world.step() }
}

// It has 16 seconds between Develop and Stop bath, and is counted as often as the page would.
fn finished(steps_of_light: Int, is_rocked: Bool) -> World {
  var world = World(1)
  world.obey(:switch_enlarger)
  run(edit world, steps_of_light)
  if world.enlarger.is_on() { world.obey(:switch_enlarger) }
  world.obey(:flood(:developer))
  run(edit world, 12)
  world.obey(:keep_rocking(is_rocked))
  run(edit world, 16 * 60 - 12)
  world.obey(:flood(:stop_bath))
  while world.stage is :wet {
    run(edit world, 12)
    world.obey(:counted(0, tally.add_up(world.count_rows().items())))
  }

  world
}

// ## What a sheet's cells give, worked out plainly

fn percent(part: Int, whole: Int) -> Int {
  (F64(part) * 100.0 / F64(whole) + 0.5).floor().to_int() else panic("the whole is nothing")
}

fn reading(world: World, x: Int, y: Int) -> (Int, Int) {
  cell = world.basin.tray.grid.at(24 + x, 20 + y)
  (percent(cell.exposure, 50_000), percent(cell.silver, 50_000))
}

// Developed, and the two ends of Open paper.
fn figures(world: World) -> (Int, Int, Int) {
  paper = List.filled_by(240 * 176, at => world.basin.tray.grid.at(24 + at % 240, 20 + at / 240))
  read = List.filled_by(240 * 176, at => reading(world, at % 240, at / 240))
  highest = read.map(it => it.0).max()
  open = read.filter(it => it.0 == highest).map(it => it.1).sorted()
  (percent(paper.sum(it => it.silver), paper.sum(it => it.exposure)), open[0], open[open.size - 1])
}

fn label(world: World, exposure: Str) -> List<Text> {
  (developed, least, most) = figures(world)
  [world.handling.summary(), exposure, "{developed}%", "{least} to {most}"]
}

fn readout_of(worlds: [World], x: Int, y: Int) -> List<Text> {
  ["({x}, {y})"] + worlds.map(world => "{reading(world, x, y).0} / {reading(world, x, y).1}")
}

// Slight differences in timing may move a figure by 2.
fn is_near(figure: Int, wanted: Int) -> Bool { (figure - wanted).abs() <= 2 }

test "the table tells a still print from a rocked one, and starved silver from thin light"
    with test_tabs {
  set_time_limit(60m)
  (still, rocked, thin) = (finished(120, false), finished(120, true), finished(30, true))
  for (world, wanted) in [(still, (50, 33, 97)), (rocked, (98, 97, 100)), (thin, (99, 24, 25))] {
    (developed, least, most) = figures(world)
    expect is_near(developed, wanted.0) and is_near(least, wanted.1) and is_near(most, wanted.2)
    expect world.tally.percent_developed() == developed
  }

  // Rocking has to leave the print evenly black.
  expect figures(rocked).0 >= 97 and figures(rocked).1 >= 94
  expect figures(still) == (50, 33, 97)

  for (x, y, in_still, in_rocked) in [(200, 85, 34, 97), (36, 131, 67, 99)] {
    expect reading(still, x, y).0 == 100 and is_near(reading(still, x, y).1, in_still)
    expect reading(rocked, x, y).0 == 100 and is_near(reading(rocked, x, y).1, in_rocked)
  }

  expect reading(thin, 200, 85).0 == 25 and is_near(reading(thin, 200, 85).1, 25)

  tab = open_tab("/")
  for k, world in [still, rocked, thin] {
    readings = Readings.of_paper(paper_in(world.basin.tray.grid).items(), world.enlarger.percent())
    store(tab, k + 1, world.handling.summary(), readings: readings)
  }

  reload(tab)
  expect exposures(tab) == ["Exposure 25%", "Exposure 100%", "Exposure 100%"]
  tab.click("Print 1: Still 16 s")
  compare_with(tab, "{rocked.handling.summary()} Exposure 100%")
  expect labels(tab) == label(still, "100%") + label(rocked, "100%")
  for (x, y) in [(25, 131), (200, 85), (36, 131)] {
    click_cell(tab, "first", x, y)
    expect readout(tab) == readout_of([still, rocked], x, y)
  }

  // The halo beside the door key is a peak.
  curves = [".first .light", ".second .light", ".first .silver", ".second .silver"].map(
    which => curve(tab, which)
  )
  expect curves.all(heights => heights[19..=34].all(height => height == 0))
  for (x, in_still) in [(36, 67), (42, 47), (54, 39)] {
    expect curves[0][x] == 100 and curves[1][x] == 100
    expect is_near(curves[2][x], in_still) and curves[3][x] >= 97
  }

  tab.click("Column")
  expect curve(tab, ".first .silver") == List.filled_by(176, y => reading(still, 36, y).1)

  click_cell(tab, "second", 200, 85)
  compare_with(tab, "{thin.handling.summary()} Exposure 25%")
  expect readout(tab) == readout_of([still, thin], 200, 85)
  expect labels(tab) == label(still, "100%") + label(thin, "25%")
}
