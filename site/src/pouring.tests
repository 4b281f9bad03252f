// A flood of stop bath has to finish the print, however the tray is being treated. These tests use
// the whole tray, since it's the far corners that might be missed.
import crc { crc32 }
import ./cell { capacity }
import ./hand { Tool }
import ./picture
import ./tally { Tally }
import ./world { World }

fn World.run(edit self, steps: Int) {
  for _ in 0..steps { @step() }
}

fn World.count(self) -> Tally { tally.add_up(@count_rows().items()) }
fn World.depth_at(self, x: Int, y: Int) -> Int { @basin.tray.grid.at(x, y).depth() }

fn exposed() -> World {
  var world = World(1)
  world.obey(:switch_enlarger)
  world.run(120)
  world
}

fn World.pour_jug(edit self) {
  @obey(:flood(:developer))
  @run(150)
}

// Floods it, and counts five times a second, as the page does.
fn World.finish(edit self) {
  @obey(:flood(:stop_bath))
  for _ in 0..9 * 5 {
    @run(12)
    @obey(:counted(0, @count()))
    if @stage is :finished { break }
  }
}

fn World.expect_to_finish(edit self) {
  @finish()
  expect @stage is :finished and @flood is none
  expect every y in 20..196 {
    every x in 24..264 { @basin.tray.grid.at(x, y).is_stopped }
  }

  // Nothing anywhere in the tray darkens afterward, even under more developer.
  finished = @count()
  expect finished.silver == finished.spent_in_all() > 0
  @obey(:flood(:developer))
  @run(20)
  expect @count().silver == finished.silver
}

test "a flood of stop bath finishes a tray that's being rocked" {
  set_time_limit(15m)
  var world = exposed()
  world.obey(:keep_rocking(true))
  world.pour_jug()
  world.run(120)
  expect world.basin.currents.velocities.at(144, 108).length() > 0.1
  world.expect_to_finish()
}

test "a flood of stop bath finishes a tray that's held tipped, up to its high corner" {
  set_time_limit(15m)
  var world = exposed()
  world.pour_jug()
  world.obey(:press(vec2(0, 0)))
  world.run(300)
  expect world.depth_at(263, 195) * 5 < world.depth_at(24, 20)
  world.expect_to_finish()
}

// One dab of the brush.
fn nearly_dry() -> World {
  var world = exposed()
  world.obey(:choose(:brush))
  world.obey(:press(vec2(200, 105)))
  world.run(3)
  world.obey(:choose(:rock))
  expect world.stage is :wet and world.depth_at(144, 108) == 0
  world
}

test "a flood of stop bath finishes a tray that's nearly dry" {
  set_time_limit(15m)
  var world = nearly_dry()
  world.expect_to_finish()
}

test "a flood of stop bath finishes a tray that's nearly dry and held tipped" {
  set_time_limit(15m)
  var world = nearly_dry()
  world.obey(:press(vec2(288, 216)))
  world.expect_to_finish()
}

test "a flood of stop bath finishes a tray that's full to the brim" {
  set_time_limit(15m)
  var world = exposed()
  for _ in 0..9 { world.pour_jug() }
  expect world.count().fresh > columns * rows * capacity * 9 / 10
  expect world.basin.tray.grid.cells.items().count(each => each.bath.fresh == capacity) > 100
  world.expect_to_finish()
}

test "a flood of stop bath finishes a tray that's drained, which has lost none of its count" {
  set_time_limit(15m)
  var world = exposed()
  world.obey(:keep_rocking(true))
  world.pour_jug()
  world.run(150)
  before = world.count()
  world.obey(:pour_off)
  after = world.count()
  expect after.fresh == world.basin.tray.grid.cells.items().sum(each => each.film.fresh)
  expect after.spent == world.basin.tray.grid.cells.items().sum(each => each.film.spent)
  expect after.spent < before.spent and after.spent_in_all() == before.spent == after.silver

  world.obey(:press(vec2(0, 0)))
  world.run(30)
  expect world.count().silver > after.silver
  world.expect_to_finish()
}

// ## The same handling gives the same print
//
// Learners compare new prints with stored ones, so only change these checksums on purpose.

fn World.print_checksum(self) -> u32 {
  var bytes = List<u8>()
  for pixel in picture.print(@sheet, @basin.tray.grid).items() { bytes.put_le32(pixel) }
  crc32(0, bytes)
}

test "a print that's stopped after five still seconds has the pixels that it always had" {
  set_time_limit(15m)
  var world = exposed()
  world.pour_jug()
  world.run(150)
  world.finish()
  expect world.stage is :finished and world.print_checksum() == 1_132_738_529
}

test "a print that's rocked while it's stopped has the pixels that it always had" {
  set_time_limit(15m)
  var world = exposed()
  world.obey(:keep_rocking(true))
  world.pour_jug()
  world.run(150)
  world.finish()
  expect world.stage is :finished and world.print_checksum() == 2_476_671_270
}

test "a print that's painted, topped up and dripped on has the pixels that it always had" {
  set_time_limit(15m)
  var world = exposed()

  // The jug floods the tray, so the second stroke of the brush brings no developer.
  for (tool, steps) in [(Tool.brush, 36), (:jug, 24), (:dropper, 12), (:jug, 456), (:brush, 36)] {
    world.obey(:choose(tool))
    world.obey(:press(vec2(50, 60)))
    for step in 0..steps {
      world.obey(:move(vec2(F32(50 + step * 5 % 180), F32(60 + step % 100))))
      world.step()
      if step % 12 == 0 { world.obey(:counted(0, world.count())) }
    }
  }

  expect world.tally.is_flooded()
  world.obey(:choose(:rock))
  world.finish()
  expect world.stage is :finished and world.print_checksum() == 294_595_110
}
