import graphics { Grid }
import shading { direction, vec2 }
import ./cell { Silver, full_exposure }
import ./tray { Stream }

// These tests use a strip of tray, since their loops run on the CPU.
const length = 72

// A flooded strip, of which the first third was in shadow and the rest in full light.
fn half_exposed() -> Basin {
  var basin = Basin(length, 1), light = Grid.filled(length, 1, Silver(0))
  light.update((x, _, edit dose) => {
    dose = if x < 24 { 0 } else { full_exposure }
  })

  basin.expose(light)
  for x in 0..length {
    basin.pour(Stream { chemical: :developer, x: i32(x), y: 0, radius: 1, amount: 200_000 })
  }

  basin
}

fn Basin.run(edit self, seconds: Int, tilt: fn(F32) -> Vec2) {
  for step in 0..seconds * steps_per_second { @step(tilt(F32(step) / steps_per_second), Brush {}) }
}

fn Basin.percent_dark(self, x: Int) -> Int { Int(@tray.grid.at(x, 0).silver) * 100 / full_exposure }

test "stillness leaves a dark halo along an edge, and starves the middle" {
  var basin = half_exposed()
  basin.run(15, _ => Vec2.zero())
  expect basin.percent_dark(23) == 0
  expect basin.percent_dark(24) > 70
  expect basin.percent_dark(60) < 40
}

test "rocking develops an edge and the middle alike" {
  var basin = half_exposed()

  // A strip this short sloshes to and fro every 1.3 seconds, and the rocking keeps time with it.
  basin.run(15, time => direction(time * 4.8) * vec2(1, 0))
  expect basin.percent_dark(23) == 0
  expect every x in 24..length - 1 { basin.percent_dark(x) > 90 }
}

test "a puddle spreads until it's level" {
  var basin = Basin(length, 1)
  basin.pour(Stream { chemical: :developer, x: 10, y: 0, radius: 16, amount: 900_000 })
  basin.run(8, _ => Vec2.zero())
  depths = basin.tray.grid.cells.items().map(each => each.depth())
  expect depths.all(depth => (depth - depths[0]).abs() < depths[0] / 50)
}

test "liquid runs to the low end of a tilted tray" {
  var basin = half_exposed()
  basin.run(5, _ => vec2(1, 0))
  expect basin.tray.grid.at(length - 1, 0).depth() > basin.tray.grid.at(0, 0).depth() + 40_000
}

test "a brush stroke darkens the paper at once, in streaks" {
  var basin = Basin(30, 60), brush = Brush { at: vec2(-10, 25), heading: vec2(1, 0), pressure: 1 }
  basin.expose(Grid.filled(30, 60, Silver(full_exposure)))
  basin.pour(Stream { chemical: :developer, x: 15, y: 30, radius: 32, amount: 200_000 })
  for step in 0..20 {
    brush.follow(vec2(F32(step) * 3, 25), true, true)
    basin.step(Vec2.zero(), brush)
  }

  percents = List.filled_by(60, y => Int(basin.tray.grid.at(15, y).silver) * 100 / full_exposure)
  expect percents[10..40].any(percent => percent > 25)
  expect percents[10..40].any(percent => percent < 5)
  expect percents[45..].all(percent => percent == 0)
}

test "the smallest ripples die away, and don't stir a tray that's left alone" {
  var basin = Basin(30, 30)
  for at in 0..900 {
    amount = i32(200_000 + (shading.random(at) * 10_000).to_int_clamped(0, 10_000))
    basin.pour(Stream { chemical: :developer, x: i32(at % 30), y: i32(at / 30), radius: 1, amount })
  }

  basin.run(4, _ => Vec2.zero())
  depths = basin.tray.grid.cells.items().map(each => each.depth())
  expect depths.all(depth => (depth - depths[0]).abs() < 1000)
  expect basin.currents.velocities.cells.items().all(velocity => velocity.length() < 0.002)
}

// A square of tray that's filled to this depth, with `extra` more in the dark squares of a
// checkerboard.
fn checkered(depth: Int, extra: Int) -> Basin {
  var basin = Basin(30, 30)
  for at in 0..900 {
    (x, y) = (i32(at % 30), i32(at / 30))
    amount = i32(depth + (x + y) % 2 * extra)
    basin.pour(Stream { chemical: :developer, x, y, radius: 1, amount })
  }

  basin
}

// How much deeper one diagonal is than the other, in the worst block of four cells. That's nothing
// for an even slope, and `extra` for a checkerboard.
fn Basin.checkering(self) -> Int {
  var worst = 0
  for y in 1..28 {
    for x in 1..28 {
      falling = @tray.grid.at(x, y).depth() + @tray.grid.at(x + 1, y + 1).depth()
      rising = @tray.grid.at(x + 1, y).depth() + @tray.grid.at(x, y + 1).depth()
      worst = max(worst, Int(falling - rising).abs() / 2)
    }
  }

  worst
}

test "a checkerboard in the liquid is gone in a sixth of a second" {
  var basin = checkered(each(100_000, 200_000, 400_000, 800_000), 40_000)
  expect basin.checkering() == 40_000
  for _ in 0..10 { basin.step(Vec2.zero(), Brush {}) }
  expect basin.checkering() < 40_000 / 30
}

// Currents that calm a level tray may still grow one here, since a tipped tray has less drag.
test "no checkerboard grows in a tray that's held tipped toward a corner" {
  depth = each(100_000, 200_000, 400_000, 800_000)
  var basin = checkered(depth, 0)
  for _ in 0..4 {
    basin.run(1, _ => vec2(0.7, 0.7))
    expect basin.checkering() < depth / 200
  }
}

// A strip that was in full swing when it was poured off.
fn drained() -> Basin {
  var basin = half_exposed()
  basin.run(2, time => direction(time * 4.8) * vec2(1, 0))
  expect basin.currents.velocities.at(36, 0).length() > 0.01
  basin.pour_off()
  basin
}

test "the film that's left goes on developing, and seeps into a halo" {
  var basin = drained()
  expect basin.percent_dark(24) < 5 and basin.percent_dark(60) < 5
  basin.run(13, _ => Vec2.zero())
  expect basin.percent_dark(23) == 0 and basin.percent_dark(24) > 70
  expect 25 < basin.percent_dark(60) < 40
}

test "rocking does nothing at all to a tray that has been poured off" {
  var still = drained(), rocked = drained()
  expect still.currents.velocities.cells.items().all(velocity => velocity == Vec2.zero())
  still.run(13, _ => Vec2.zero())
  rocked.run(13, time => direction(time * 4.8) * vec2(1, 0))
  expect rocked.tray.grid.cells.items() == still.tray.grid.cells.items()
  expect rocked.tray.grid.cells.items().all(each => each.depth() == 0)
}
