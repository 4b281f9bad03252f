// A print's caption is what a learner goes by, so it has to say what really happened to the print.
import shading { Vec2, sin, vec2 }
import ./hand { Tool }
import ./world { World }

fn flooded() -> World {
  var world = World(1)
  world.obey(:flood(:developer))
  world.step()
  world
}

// Holds a tool down, and takes it to where `path` says at each second.
fn World.use(edit self, tool: Tool, steps: Int, path: fn(F32) -> Vec2) {
  @obey(:choose(tool))
  @obey(:press(path(0)))
  for step in 0..steps {
    @obey(:move(path(F32(step) / steps_per_second)))
    @step()
  }
}

test "a tray that's tipped once and held there is mostly still" {
  set_time_limit(5m)
  var world = flooded()
  world.use(:rock, 5 * steps_per_second, _ => vec2(270, 108))
  expect world.handling.summary() == "Still 3 s · Rocked 1 s"
}
