import graphics { Grid }
import math { tau }
import shading { gray }
import test_tabs { BrowserTab, wait }
import ./basin { seconds_in }
import ./helpers { look, open_darkroom, shade }
import ./layout { is_on_paper }
import ./tally
import ./tray { Stream }
import ./world { World }

const room_light: Lighting = Lighting { enlarger: 0, room: 1, dye: 0, pixel: 0.4 }

// How bright an even gray floor looks through the liquid, at each cell.
fn seen_through(basin: Basin, time: F32) -> Grid<F32> {
  depths = smooth_depths(basin.tray.grid)
  var seen = Grid.filled(basin.tray.grid.width, basin.tray.grid.height, F32(0))
  seen.update((x, y, edit brightness) => {
    texel = surface_texel(depths, basin.currents.velocities, x, y, time)
    surface = Surface { depth: texel.r, slope: texel.gb(), bulge: texel.a }
    brightness = surface.over(gray(0.8), center_of_cell(x, y), room_light).g
  })

  seen
}

// How far a cell stands out from its neighbors both across and down. That's the height of a
// checkerboard, and next to nothing for anything broad.
fn hatching(seen: Grid<F32>, x: Int, y: Int) -> F32 {
  across =
    [y - 1, y, y + 1].map(row => seen.at(x - 1, row) - seen.at(x, row) * 2 + seen.at(x + 1, row))
  (across[0] - across[1] * 2 + across[2]).abs() / 16
}

fn count_on_paper(is_counted: fn(Int, Int) -> Bool) -> Int {
  var count = 0
  for y in 0..rows {
    for x in 0..columns {
      if is_on_paper(x, y) and is_counted(x, y) { count += 1 }
    }
  }

  count
}

// The paper has 42,240 cells. The edge of a glint or of a steep wave is sharp, so a few may stand
// out.
fn World.expect_ripples_and_no_mesh(self) {
  seen = seen_through(@basin, seconds_in(@basin.steps))
  expect count_on_paper((x, y) => hatching(seen, x, y) > 0.01) < 200
  expect count_on_paper((x, y) => (seen.at(x, y) - seen.at(x + 6, y + 6)).abs() > 0.03) > 10_000
}

fn World.run(edit self, steps: Int) {
  for step in 0..steps {
    @step()
    if step % 12 == 0 { @obey(:counted(0, tally.add_up(@count_rows().items()))) }
  }
}

test "the liquid over a rocked sheet at 25% is as smooth after the stop bath as before" {
  set_time_limit(30m)
  var world = World(1)
  world.obey(:switch_enlarger)
  world.run(30)
  world.obey(:switch_enlarger)
  world.obey(:flood(:developer))
  world.obey(:keep_rocking(true))
  world.run(15 * 60)
  expect world.enlarger.percent() == 25
  world.expect_ripples_and_no_mesh()

  world.obey(:flood(:stop_bath))
  for _ in 0..12 {
    world.run(60)
    world.expect_ripples_and_no_mesh()
  }
}

// Of 660 places all over the paper, how many show a weave, and how many a broad ripple.
fn count_weaves_and_ripples(tab: BrowserTab) -> (Int, Int) {
  look(tab)
  var weaves = 0, rippled = 0
  for k in 0..660 {
    (x, y) = (F64(40 + k % 30 * 7), F64(34 + k / 30 * 7))
    here = shade(tab, x, y)
    falling = here + shade(tab, x + 1.0, y + 1.0)
    rising = shade(tab, x + 1.0, y) + shade(tab, x, y + 1.0)
    if (falling - rising).abs() > 6 { weaves += 1 }
    if (here - shade(tab, x + 6.0, y + 6.0)).abs() > 4 { rippled += 1 }
  }

  (weaves, rippled)
}

test "no mesh crawls over unexposed paper that's rocked after the stop bath" with test_tabs {
  set_time_limit(40m)
  tab = open_darkroom()
  tab.click("Develop")
  wait(100ms)
  tab.click("Keep rocking")
  wait(15s)
  tab.click("Stop bath")
  wait(3s)
  for _ in 0..3 {
    wait(3s)

    // A few of the places are on a bubble.
    (weaves, rippled) = count_weaves_and_ripples(tab)
    expect weaves < 20 and rippled > 300
  }
}

// ## Any ripple at all

const side = 40

// A square of tray whose depth rises and falls by `height`. `waves` is how many there are to each
// cell, across and down.
fn with_ripple(depth: Int, height: Int, waves: Vec2) -> Basin {
  var basin = Basin(side, side)
  for at in 0..side * side {
    (x, y) = (at % side, at / side)
    rise = F32(height) * sin(vec2(F32(x), F32(y)).dot(waves) * tau + 1)
    amount = i32(depth + rise.to_int_clamped(-height, height))
    basin.pour(Stream { chemical: :stop_bath, x: i32(x), y: i32(y), radius: 1, amount })
  }

  basin
}

// The most that such a ripple changes the look of level liquid, away from the walls.
fn effect_of(depth: Int, height: Int, waves: Vec2) -> F32 {
  level = seen_through(with_ripple(depth, 0, waves), 0)
  seen = seen_through(with_ripple(depth, height, waves), 0)
  var most: F32 = 0
  for y in 8..side - 8 {
    for x in 8..side - 8 { most = max(most, (seen.at(x, y) - level.at(x, y)).abs()) }
  }

  most
}

type Depth = Int where 20_000 <= it <= 900_000
type Height = Int where 0 <= it <= 20_000

// Waves to each hundred cells. A fine ripple is no more than two and a half cells long.
type Fine = Int where 40 <= it <= 60
type Any = Int where 0 <= it <= 100

test "no fine ripple shows, whatever made it and whichever way it runs" (
  depth: Depth,
  height: Height,
  fine: Fine,
  other: Any,
  is_fine_across: Bool,
) {
  set_time_limit(5m)
  waves = if is_fine_across { vec2(F32(fine), F32(other)) } else { vec2(F32(other), F32(fine)) }
  expect effect_of(depth, height, waves / 100) < 0.002
}

test "a broad wave shows, though it's only a hundredth of the depth" {
  length = F32(each(12, 24, 48))
  way = shading.direction(F32(each(0..8)) * tau / 16)
  expect effect_of(200_000, 2000, way / length) > 0.02
}
