import shading { vec2 }
import ./cell { full_exposure }

fn World.run(edit self, steps: Int) {
  for _ in 0..steps { @step() }
}

fn World.obey_all(edit self, commands: [Command]) {
  for command in commands { @obey(command) }
}

fn World.exposure_at(self, x: Int, y: Int) -> Int { @basin.tray.grid.at(x, y).exposure }

fn flooded() -> World {
  var world = World(1)
  world.obey(:flood(:developer))
  world.step()
  world
}

const all_stopped: Tally = Tally { stopped: 240 * 176 }

test "light that fell before a key was moved still has the key's shadow in it" {
  set_time_limit(2m)
  var world = World(1)
  world.obey(:switch_enlarger)
  world.run(30)
  world.obey_all([:press(vec2(52, 152)), :move(vec2(-90, 152)), :release])
  world.run(60)

  // Pouring cuts the exposure short, at three quarters and one step.
  world.obey(:flood(:developer))
  world.run(2)
  expect world.exposure_at(200, 105) == 37_917 and world.exposure_at(52, 152) == 25_417
  expect not world.enlarger.is_on()
}

test "wet paper can't be exposed, drawn on or rearranged" {
  var world = flooded()
  world.obey_all([:switch_enlarger, :clear, :add_key, :choose(:pen), :press(vec2(200, 105))])
  expect not world.enlarger.is_on() and world.arrangement.things.size == 6
  expect world.hand.tool is :rock and world.sheet.ink_at(vec2(200, 105)) == 0
}

test "a jug that's emptied beside the tray leaves the paper dry" {
  var world = World(1)
  world.obey_all([:choose(:jug), :press(vec2(-5, 100))])
  world.run(3)
  expect world.stage is :dry
  world.obey(:move(vec2(5, 100)))
  world.step()
  expect world.stage is :wet and world.basin.tray.grid.at(5, 100).depth() > 0
}

test "stop bath is poured until the last cell of the paper has been stopped" {
  var world = flooded()
  world.obey_all([:flood(:stop_bath), :counted(0, Tally { stopped: 240 * 176 - 1 })])
  expect world.stage is :wet and world.flood is not none
  world.obey(:counted(0, all_stopped))
  expect world.stage is :finished and world.flood is none
}

// The page disables a button a frame late, so two keys that are pressed together both get through.
test "developer that's asked for along with stop bath doesn't take its place" {
  var world = flooded()
  world.obey_all([:flood(:stop_bath), :flood(:developer)])
  expect world.flood?.chemical == :stop_bath
}

test "stop bath that's asked for along with a new sheet doesn't spoil it" {
  var world = flooded()
  world.obey_all([:new_sheet, :flood(:stop_bath)])
  world.step()
  expect world.stage is :dry
}

test "finishing a print puts the dye away, but it can be looked at afterward" {
  var world = flooded()
  world.obey_all([:show_dye(true), :counted(0, all_stopped)])
  expect not world.shows_dye
  world.obey_all([:show_dye(true), :counted(0, all_stopped)])
  expect world.shows_dye
}

test "finishing a print puts the brush away, but it can be chosen again" {
  var world = flooded()
  world.obey_all([:choose(:brush), :press(vec2(250, 100))])
  world.run(10)
  world.obey(:counted(0, all_stopped))
  world.run(25)
  expect world.hand.tool is :rock and world.brush.presence < 0.01 and world.tilt == Vec2.zero()
  world.obey_all([:choose(:brush), :counted(0, all_stopped)])
  expect world.hand.tool is :brush
}

test "finishing a print doesn't drop a tray that's held tipped" {
  var world = flooded()
  world.obey_all([:press(vec2(250, 100)), :counted(0, all_stopped)])
  expect world.hand.is_using(:rock)
}

test "a late count of the last sheet doesn't finish the next" {
  var world = flooded()
  world.obey_all([:new_sheet, :counted(0, all_stopped)])
  expect world.stage is :dry and world.tally == Tally {}
}

test "no count finishes dry paper, which may still be under the enlarger" {
  var world = World(1)
  world.obey_all([:switch_enlarger, :counted(0, all_stopped)])
  expect world.stage is :dry
}

test "the dropper stops the cells under it, and leaves the rest" {
  var world = World(1)
  world.obey_all([:choose(:dropper), :press(vec2(200, 60))])
  world.run(3)
  expect world.basin.tray.grid.at(200, 60).is_stopped
  expect not world.basin.tray.grid.at(200, 80).is_stopped
}

// The green of the paper, along a line from the middle of a drop of stop bath to well outside it.
fn World.shades(self) -> List<F32> {
  List.filled_by(40, k => {
    picture.color_at(@sheet, @basin.tray.grid, vec2(200 + F32(k) * 0.6, 60.2)).g
  })
}

test "a stopped patch looks the same after every command but a new sheet, while the rest goes on" {
  set_time_limit(5m)
  var world = World(1)
  world.obey_all([:clear, :switch_enlarger])
  world.run(60)
  world.obey_all([:choose(:brush), :press(vec2(212, 60))])
  world.run(10)
  world.obey_all([:choose(:dropper), :press(vec2(200, 60))])
  world.step()
  before = world.shades()
  expect before[..4].all(shade => shade < 0.88)

  world.obey_all([:add_leaf, :add_key, :shuffle, :clear, :switch_enlarger, :keep_rocking(true)])
  world.obey_all([:show_dye(true), :counted(0, Tally {})])
  for tool in Tool.all {
    world.obey_all([:choose(tool), :press(vec2(195, 60)), :move(vec2(205, 60))])
    world.step()
  }

  world.obey_all([:release, :flood(:developer)])
  world.step()
  after = world.shades()
  expect after[..4] == before[..4] and after[39] < before[39]
}

test "a new sheet has none of the last one's light or liquid" {
  set_time_limit(2m)
  var world = World(1)
  world.obey_all([:clear, :switch_enlarger])
  world.run(200)
  world.obey(:flood(:developer))
  world.step()
  expect world.exposure_at(200, 105) == full_exposure

  world.obey_all([:keep_rocking(true), :new_sheet])
  expect world.basin.tray.grid.cells.items().all(each => each.fresh() == 0)
  expect world.hand.tool is :arrange and not world.keeps_rocking and world.flood is none
  world.obey(:flood(:developer))
  world.step()
  expect world.exposure_at(200, 105) == 0
}

test "a brush brings developer to dry paper, but not to a full tray" {
  var world = World(1)
  world.obey_all([:choose(:brush), :press(vec2(60, 60))])
  world.step()
  expect world.basin.tray.grid.at(60, 60).fresh() > 0

  world.obey_all([:counted(0, Tally { fresh: 11_000_000_000 }), :release])
  world.step()
  world.obey(:press(vec2(200, 160)))
  world.run(2)
  expect world.basin.tray.grid.at(200, 160).fresh() == 0
}

// ## Pouring off

// The jug is still in the hand, and has made bubbles.
fn puddled() -> World {
  var world = World(1)
  world.obey_all([:choose(:jug), :press(vec2(144, 108))])
  world.run(6)
  world.obey(:release)
  world
}

fn World.standing(self) -> Int { @basin.tray.grid.cells.items().sum(each => each.depth()) }

test "Pour off takes the liquid and its bubbles at once, and leaves the tool and the switches" {
  var world = puddled()
  world.obey_all([:choose(:dropper), :press(vec2(200, 60)), :keep_rocking(true), :show_dye(true)])
  world.step()
  expect world.bubbles.items().any(bubble => bubble.life > 0) and world.loss_by(:pour_off) is none

  world.obey(:pour_off)
  expect world.standing() == 0 and world.bubbles.items().all(bubble => bubble.life == 0)
  expect world.basin.tray.grid.at(144, 108).fresh() > 0
  expect world.basin.tray.grid.at(200, 60).is_stopped
  expect world.hand.is_using(:dropper) and world.keeps_rocking and world.shows_dye
}

test "Pour off does nothing to dry paper, during either flood or to a finished print" {
  var dry = World(1)
  dry.obey(:pour_off)
  expect dry.stage is :dry and dry.treatment() is :still
  for command in [Command.flood(:developer), :flood(:stop_bath), :counted(0, all_stopped)] {
    var world = puddled()
    before = world.standing()
    world.obey_all([command, :pour_off])
    expect world.standing() == before > 0 and world.treatment() is :still
  }
}

test "a tray stays drained until developer lands in it, or there's a new sheet" {
  set_time_limit(2m)
  (inside, beside) = (vec2(60, 60), vec2(-5, 60))
  cases: List<(List<Command>, Bool)> = [
    ([:choose(:rock), :press(inside)], true),
    ([:keep_rocking(true)], true),
    ([:choose(:dropper), :press(inside)], true),
    ([:flood(:stop_bath)], true),
    ([:choose(:jug), :press(beside)], true),
    ([:choose(:brush), :press(beside)], true),
    ([:choose(:jug), :press(inside)], false),
    ([:choose(:brush), :press(inside)], false),
    ([:flood(:developer)], false),
    ([:new_sheet], false),
  ]
  for (commands, is_drained) in cases {
    var world = puddled()
    world.obey_all([Command.pour_off][..] + commands)
    world.run(3)
    expect (world.treatment() is :drained) == is_drained
  }
}

test "a brush brings developer as soon as a full tray is poured off, until it's full again" {
  full = Tally { fresh: 11_000_000_000 }
  var world = puddled()
  world.obey_all([:counted(0, full), :pour_off, :choose(:brush), :press(vec2(60, 60))])
  world.step()
  expect world.basin.tray.grid.at(60, 60).fresh() > 0

  // This count was on its way back when the tray was poured off.
  world.obey_all([:counted(0, full), :release])
  world.step()
  world.obey(:press(vec2(200, 160)))
  world.step()
  expect world.basin.tray.grid.at(200, 160).fresh() > 0

  world.obey_all([:counted(0, Tally { ..full, pour_offs: 1 }), :release])
  world.step()
  world.obey(:press(vec2(60, 160)))
  world.run(2)
  expect world.basin.tray.grid.at(60, 160).fresh() == 0
}
