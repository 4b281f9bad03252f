// A print's caption is what a learner goes by, so it has to say what really happened to the print.
import shading { Vec2, sin, vec2 }
import ./hand { Tool }
import ./world { World }

fn flooded() -> World {
  var world = World(1)
  world.obey(:flood(:developer))
  world.step()
  world
}

// Holds a tool down, and takes it to where `path` says at each second.
fn World.use(edit self, tool: Tool, steps: Int, path: fn(F32) -> Vec2) {
  @obey(:choose(tool))
  @obey(:press(path(0)))
  for step in 0..steps {
    @obey(:move(path(F32(step) / steps_per_second)))
    @step()
  }
}

test "a tray that's tipped once and held there is mostly still" {
  set_time_limit(5m)
  var world = flooded()
  world.use(:rock, 5 * steps_per_second, _ => vec2(270, 108))
  expect world.handling.summary() == "Still 3 s · Rocked 1 s"
}

// The middle of the paper, one side of it, and the bench beside the tray.
const places: [Vec2; _] = [vec2(144, 108), vec2(230, 60), vec2(-60, 108)]

test "a hand that keeps still leaves the print still, whatever it holds and wherever it is" {
  set_time_limit(10m)
  (tool, place) = (Tool.all[each(0..Tool.all.size)], places[each(0..places.size)])
  if tool.needs_dry_paper { return }
  var world = flooded()
  world.use(tool, 2 * steps_per_second, _ => place)
  expect world.treatment() is :still
}

test "a hand that goes to and fro rocks the tray or brushes the paper, without a break" {
  set_time_limit(10m)
  (tool, middle, expected) = each(
    (Tool.rock, vec2(144, 108), Treatment.rocked),
    (Tool.brush, vec2(144, 108), Treatment.brushed),
    (Tool.brush, vec2(144, -40), Treatment.still),
    (Tool.jug, vec2(144, 108), Treatment.still),
  )
  var world = flooded()
  world.use(tool, 2 * steps_per_second, time => middle + vec2(sin(time * 2) * 60, 0))

  // It may take a third of a second to get going.
  expect world.handling.steps[Int(expected)] >= 100
}

test "rocking a drained tray counts as drained, and doesn't carry over into the next developer" {
  set_time_limit(5m)
  var world = World(1)
  world.use(:jug, 1, _ => vec2(144, 108))
  world.use(:rock, 30, _ => vec2(270, 108))
  expect world.treatment() is :rocked
  world.obey(:pour_off)
  world.use(:rock, 90, time => vec2(144 + sin(time * 4) * 90, 108))

  // The tray comes level before the jug is poured.
  world.use(:rock, 30, _ => vec2(144, 108))
  world.use(:jug, 60, _ => vec2(144, 108))
  expect world.handling.summary() == "Drained 2 s · Still 1 s" and world.handling.seconds() == 3
}
