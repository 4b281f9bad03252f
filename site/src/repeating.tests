// The same handling gives the same print, whatever came before it. Whole prints are compared on the
// CPU, which is much quicker than a page's GPU in software.
import crc { crc32 }
import ./picture
import ./readings { Readings, paper_in }
import ./tally
import ./world { World }

fn World.run(edit self, steps: Int) {
  for _ in 0..steps { @step() }
}

fn World.count(edit self) {
  @obey(:counted(@sheet_number, tally.add_up(@count_rows().items())))
}

// All that a learner can tell a print by. The last two are checksums.
data Finished { caption: Text, readings: u32, pixels: u32 }

// Pours the stop bath, and counts five times a second, as the page does.
fn World.finish(edit self) -> Finished {
  @obey(:flood(:stop_bath))
  while @stage is :wet {
    @run(12)
    @count()
  }

  var cells = List<u8>(), colors = List<u8>()
  for each in paper_in(@basin.tray.grid).items() {
    cells.put_le32(u32(each.exposure))
    cells.put_le32(u32(each.silver))
  }

  for pixel in picture.print(@sheet, @basin.tray.grid).items() { colors.put_le32(pixel) }
  Finished { caption: @handling.summary(), readings: crc32(0, cells), pixels: crc32(0, colors) }
}

// The waits are in seconds.
fn World.rocked_print(edit self, before_exposing: Int, before_developing: Int) -> Finished {
  @run(before_exposing * 60)
  @obey(:switch_enlarger)
  @run(126 + before_developing * 60)
  @obey(:flood(:developer))
  @run(8 * 60)
  @obey(:keep_rocking(true))
  @run(3 * 60)
  @obey(:keep_rocking(false))
  @finish()
}

test "Keep rocking gives the same print after any wait, and on the next sheet" {
  set_time_limit(30m)
  var world = World(1)
  first = world.rocked_print(0, 0)
  expect first.caption == "Still 8 s · Rocked 2 s"
  for (before_exposing, before_developing) in [(2, 0), (0, 9)] {
    world = World(1)
    expect world.rocked_print(before_exposing, before_developing) == first
  }

  world.obey(:new_sheet)
  expect world.rocked_print(0, 0) == first
}
