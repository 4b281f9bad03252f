import graphics { Grid }
import shading { gray }
import test_tabs { BrowserTab, wait }
import ./helpers { look, open_darkroom, shade }
import ./layout { is_on_paper }
import ./tally
import ./world { World }

const room_light: Lighting = Lighting { enlarger: 0, room: 1, dye: 0, pixel: 0.4 }

// How bright an even gray floor looks through the liquid, at each cell.
fn seen_through(basin: Basin, time: F32) -> Grid<F32> {
  var seen = Grid.filled(basin.tray.grid.width, basin.tray.grid.height, F32(0))
  seen.update((x, y, edit brightness) => {
    texel = surface_texel(basin, x, y, time)
    surface = Surface { depth: texel.r, slope: texel.gb(), bulge: texel.a }
    brightness = surface.over(gray(0.8), center_of_cell(x, y), room_light).g
  })

  seen
}

// How far a cell stands out from its neighbors both across and down. That's the height of a
// checkerboard, and next to nothing for anything broad.
fn hatching(seen: Grid<F32>, x: Int, y: Int) -> F32 {
  across =
    [y - 1, y, y + 1].map(row => seen.at(x - 1, row) - seen.at(x, row) * 2 + seen.at(x + 1, row))
  (across[0] - across[1] * 2 + across[2]).abs() / 16
}

fn count_on_paper(is_counted: fn(Int, Int) -> Bool) -> Int {
  var count = 0
  for y in 0..rows {
    for x in 0..columns {
      if is_on_paper(x, y) and is_counted(x, y) { count += 1 }
    }
  }

  count
}

// The paper has 42,240 cells. The edge of a glint or of a steep wave is sharp, so a few may stand
// out.
fn World.expect_ripples_and_no_mesh(self) {
  seen = seen_through(@basin, @seconds())
  expect count_on_paper((x, y) => hatching(seen, x, y) > 0.01) < 200
  expect count_on_paper((x, y) => (seen.at(x, y) - seen.at(x + 6, y + 6)).abs() > 0.03) > 10_000
}

fn World.run(edit self, steps: Int) {
  for step in 0..steps {
    @step()
    if step % 12 == 0 {
      @obey(:counted(0, tally.add_up(tally.count_rows(@basin.tray.grid).items())))
    }
  }
}

test "the liquid over a rocked sheet at 25% is as smooth after the stop bath as before" {
  set_time_limit(30m)
  var world = World(1)
  world.obey(:switch_enlarger)
  world.run(30)
  world.obey(:switch_enlarger)
  world.obey(:flood(:developer))
  world.obey(:keep_rocking(true))
  world.run(15 * 60)
  expect world.enlarger.percent() == 25
  world.expect_ripples_and_no_mesh()

  world.obey(:flood(:stop_bath))
  for _ in 0..12 {
    world.run(60)
    world.expect_ripples_and_no_mesh()
  }
}

// Of 660 places all over the paper, how many show a weave, and how many a broad ripple.
fn count_weaves_and_ripples(tab: BrowserTab) -> (Int, Int) {
  look(tab)
  var weaves = 0, rippled = 0
  for k in 0..660 {
    (x, y) = (F64(40 + k % 30 * 7), F64(34 + k / 30 * 7))
    here = shade(tab, x, y)
    falling = here + shade(tab, x + 1.0, y + 1.0)
    rising = shade(tab, x + 1.0, y) + shade(tab, x, y + 1.0)
    if (falling - rising).abs() > 6 { weaves += 1 }
    if (here - shade(tab, x + 6.0, y + 6.0)).abs() > 4 { rippled += 1 }
  }

  (weaves, rippled)
}

test "no mesh crawls over unexposed paper that's rocked after the stop bath" with test_tabs {
  set_time_limit(40m)
  tab = open_darkroom()
  tab.click("Develop")
  wait(100ms)
  tab.click("Keep rocking")
  wait(15s)
  tab.click("Stop bath")
  wait(3s)
  for _ in 0..3 {
    wait(3s)

    // A few of the places are on a bubble.
    (weaves, rippled) = count_weaves_and_ripples(tab)
    expect weaves < 20 and rippled > 300
  }
}
