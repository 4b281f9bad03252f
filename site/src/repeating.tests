// The same handling gives the same print, whatever came before it. Whole prints are compared on the
// CPU, which is much quicker than a page's GPU in software.
import crc { crc32 }
import random
import shading { Vec2, vec2 }
import test_tabs { becomes_true, wait }
import ./hand { Tool }
import ./helpers { advice, captions, exposures, open_darkroom, units }
import ./picture
import ./readings { Readings, Spot, paper_in }
import ./status { Status }
import ./tally
import ./world { Command, World }

fn World.run(edit self, steps: Int) {
  for _ in 0..steps { @step() }
}

fn World.count(edit self) {
  @obey(:counted(@sheet_number, tally.add_up(@count_rows().items())))
}

// All that a learner can tell a print by. The last two are checksums.
data Finished { caption: Text, readings: u32, pixels: u32 }

// Pours the stop bath, and counts five times a second, as the page does.
fn World.finish(edit self) -> Finished {
  @obey(:flood(:stop_bath))
  while @stage is :wet {
    @run(12)
    @count()
  }

  var cells = List<u8>(), colors = List<u8>()
  for each in paper_in(@basin.tray.grid).items() {
    cells.put_le32(u32(each.exposure))
    cells.put_le32(u32(each.silver))
  }

  for pixel in picture.print(@sheet, @basin.tray.grid).items() { colors.put_le32(pixel) }
  Finished { caption: @handling.summary(), readings: crc32(0, cells), pixels: crc32(0, colors) }
}

// The waits are in seconds.
fn World.rocked_print(edit self, before_exposing: Int, before_developing: Int) -> Finished {
  @run(before_exposing * 60)
  @obey(:switch_enlarger)
  @run(126 + before_developing * 60)
  @obey(:flood(:developer))
  @run(8 * 60)
  @obey(:keep_rocking(true))
  @run(3 * 60)
  @obey(:keep_rocking(false))
  @finish()
}

test "Keep rocking gives the same print after any wait, and on the next sheet" {
  set_time_limit(30m)
  var world = World(1)
  first = world.rocked_print(0, 0)
  expect first.caption == "Still 8 s · Rocked 2 s"
  for (before_exposing, before_developing) in [(2, 0), (0, 9)] {
    world = World(1)
    expect world.rocked_print(before_exposing, before_developing) == first
  }

  world.obey(:new_sheet)
  expect world.rocked_print(0, 0) == first
}

// Drags through 21 evenly spaced places, 50 milliseconds apart.
fn World.stroke(edit self, from: Vec2, to: Vec2) {
  @obey(:choose(:brush))
  @obey(:press(from))
  for k in 0..=20 {
    @obey(:move(from.mix(to, F32(k) / 20)))
    @run(3)
  }

  @obey(:release)
}

fn World.brushed_print(edit self) -> Finished {
  @obey(:switch_enlarger)
  @run(126)
  @obey(:flood(:developer))
  @run(6 * 60)
  @count()
  @stroke(vec2(40, 108), vec2(250, 108))
  @run(60)
  @finish()
}

test "a brush stroke gives the same print after a stroke on an earlier sheet" {
  set_time_limit(15m)
  var world = World(1)
  first = world.brushed_print()
  read = Readings.of_paper(paper_in(world.basin.tray.grid).items(), 100)
  expect first.caption == "Still 6 s · Brushed 1 s" and first.pixels == 3_776_982_421
  expect read.developed == 46 and read.open_paper() == (33, 87)
  expect [74, 95].map(y => read.at(Spot.nearest(200, y)).silver) == [73, 44]

  world = World(1)
  world.stroke(vec2(190, 30), vec2(110, 190))
  world.obey(:new_sheet)
  expect world.brushed_print() == first
}

test "a sheet that's never rocked is still, however soon it follows one that was" with test_tabs {
  set_time_limit(30m)
  tab = open_darkroom()
  for (key, time) in [("d", 500ms), ("r", 4s), ("n", 250ms), ("e", 500ms), ("d", 50ms)] {
    tab.press(key)
    wait(time)
  }

  expect advice(tab).starts_with("The developer is soaking in.")
  wait(4950ms)
  tab.press("s")
  expect becomes_true(10s, () => not captions(tab).is_empty())
  expect captions(tab) == ["Still 5 s"] and exposures(tab) == ["Exposure 25%"]

  // This is what those steps give on a visit's first sheet.
  expect units(tab, "Darkened silver") == 36_906_676
}

// ## Any handling, after any sheet

// Every tool for wet paper is dragged somewhere and every switch is used, in some order. The last
// of them isn't let go.
fn any_handling(edit dice: random.Rng) -> List<Command> {
  var gestures: List<List<Command>> = [
    [:keep_rocking(true)],
    [:keep_rocking(dice.below(2) == 0)],
    [:pour_off],
    [:switch_enlarger],
  ]
  for tool in [Tool.rock, :brush, :brush, :jug, :dropper] {
    (from, to) = (any_place(edit dice), any_place(edit dice))
    gestures.push([:choose(tool), :press(from), :move(to)])
  }

  dice.shuffle(edit gestures)
  var commands: List<Command> = [:switch_enlarger]
  for gesture in gestures { commands.extend(gesture) }
  commands.insert(1 + dice.below(commands.size), :flood(:developer))
  commands
}

fn any_place(edit dice: random.Rng) -> Vec2 { vec2(F32(dice.below(288)), F32(dice.below(216))) }

// Returns what the page would have said after each command.
fn World.handle(edit self, commands: [Command]) -> List<Status> {
  var said = List<Status>()
  for command in commands {
    @obey(command)
    @run(2)
    @count()
    said.push(Status.of_world(self))
  }

  said
}

test "any handling gives what it gives on a first sheet, after any other sheet and any wait" {
  set_time_limit(30m)
  var dice = random.new(each(0..6)), first = World(1), later = World(1)
  _ = later.handle(any_handling(edit dice))
  later.obey(:new_sheet)
  later.run(each(0, 77))

  handling = any_handling(edit dice)
  expect later.handle(handling) == first.handle(handling)
  expect later.handling == first.handling and first.tally.silver > 0
  has_same_cells = later.basin.tray.grid.cells.items() == first.basin.tray.grid.cells.items()
  expect has_same_cells
}

test "a new sheet is counted as soon as it's wet, however lately the last one was" with test_tabs {
  set_time_limit(10m)
  tab = open_darkroom()
  var counts = List<Int>()
  for _ in 0..2 {
    tab.press("d")
    wait(50ms)
    counts.push(units(tab, "Fresh developer"))
    tab.press("n")
  }

  expect counts[1] == counts[0] > 0
}
