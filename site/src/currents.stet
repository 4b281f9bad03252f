// How the liquid moves, by the shallow water equations. This only proposes currents, and it's the
// tray that moves the liquid, so no rounding error here can break the tray's rules.
import graphics { Extent, Grid }
import shading { Vec2, mix, smoothstep, vec2 }
import ./brush { Brush }
import ./cell { Cell, Share, whole }
import ./layout { center_of_cell }
import ./trade { Current, top_speed }

// One dose of developer fills the tray to this depth, which counts as 1.0 here.
pub const usual_depth: F32 = 200_000

// Speeds are in cells for each round of trades. Waves travel at the square root of gravity.
// With more gravity or viscosity, or less mixing in trade.stet, the smallest ripples grow.
// basin.tests looks for the checkerboard that they make.
const gravity: F32 = 0.21
const steepest_slope: F32 = 0.0062
const fastest: F32 = 0.24
const viscosity: F32 = 0.3
const brush_grip: F32 = 0.02

// The share of a cell's film that a brisk current swaps for bath in one step.
const brisk_stirring: F32 = 0.018

// A velocity's x is measured at the cell's right edge, and its y at the bottom one.
pub type Currents {
  pub readonly velocities: Grid<Vec2>,
  spare: Grid<Vec2>,
  pub readonly proposed: Grid<Current>,
  pub readonly stirring: Grid<Share>,
}

pub fn Currents.new(width: Extent, height: Extent) -> Currents {
  still = Grid.filled(width, height, Vec2.zero())
  Currents {
    velocities: still,
    spare: still,
    proposed: Grid.filled(width, height, Current {}),
    stirring: Grid.filled(width, height, Share(0)),
  }
}

// `tilt` points downhill, and is at most 1.0 long.
pub fn Currents.accelerate(edit self, cells: Grid<Cell>, tilt: Vec2) {
  downhill = tilt * steepest_slope

  // A level tray calms quickly, so that stillness begins when the person stops.
  drag = mix(0.007, 0.0012, min(tilt.length() * 2, 1))
  @spare.update((x, y, edit velocity) => {
    here = depth_at(cells, x, y)
    was = @velocities.at(x, y)
    across = pushed(was.x, here, depth_at(cells, x + 1, y), downhill.x, drag)
    down = pushed(was.y, here, depth_at(cells, x, y + 1), downhill.y, drag)
    free = vec2(
      if x + 1 < cells.width { across } else { 0 },
      if y + 1 < cells.height { down } else { 0 },
    )
    velocity = free * (fastest / max(free.length(), fastest))
  })

  swap(edit @velocities, edit @spare)
  @proposed.update((x, y, edit current) => { current = proposal(@velocities.at(x, y)) })
}

// The liquid carries its own motion along with it, which makes fronts steep and wakes curl. That's
// slow to work out, so it's done once for several rounds of trades.
pub fn Currents.carry(edit self, rounds: F32, brush: Brush) {
  size = vec2(F32(@velocities.width), F32(@velocities.height))
  @spare.update((x, y, edit velocity) => {
    upstream = center_of_cell(x, y) - @velocities.at(x, y) * rounds
    carried = @velocities.sample(upstream / size, (a, b, t) => a.mix(b, t))
    around = @velocities.at(x - 1, y)
      + @velocities.at(x + 1, y)
      + @velocities.at(x, y - 1)
      + @velocities.at(x, y + 1)
    velocity = carried
      .mix(around / 4, viscosity)
      .mix(brush.velocity / rounds, brush.contact(center_of_cell(x, y)) * brush_grip)
  })

  swap(edit @velocities, edit @spare)
}

// Near a wall the liquid rises and falls more than it flows, and that stirs the film too.
pub fn Currents.stir(edit self, brush: Brush) {
  @stirring.update((x, y, edit share) => {
    velocity = @velocities.at(x, y)
    outflow = velocity.x - @velocities.at(x - 1, y).x + velocity.y - @velocities.at(x, y - 1).y
    liveliness = smoothstep(0.03, 0.09, velocity.length() + outflow.abs() * 35)
    swapped = max(liveliness * brisk_stirring, brush.scrubbing(center_of_cell(x, y)))
    share = i32((swapped * whole).to_int_clamped(0, whole))
  })
}

pub inline fn depth_at(cells: Grid<Cell>, x: Int, y: Int) -> F32 {
  F32(cells.at(x, y).depth()) / usual_depth
}

// The next speed across an edge that has these depths on its two sides.
fn pushed(speed: F32, before: F32, beyond: F32, downhill: F32, drag: F32) -> F32 {
  depth = max(before, beyond)

  // Waves would outrun the grid in deep liquid, so gravity is weaker there.
  pull = (downhill + before - beyond) * gravity / max(depth, 1)
  friction = drag + 0.0006 / (depth + 0.002)
  (speed + pull) * (1 - friction) * smoothstep(0, 0.01, depth)
}

fn proposal(velocity: Vec2) -> Current {
  Current {
    right: i32((velocity.x * whole).to_int_clamped(-top_speed, top_speed)),
    down: i32((velocity.y * whole).to_int_clamped(-top_speed, top_speed)),
  }
}
