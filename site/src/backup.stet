// A copy of what lies on the paper, kept off the GPU, since a browser may take that away.
import gpu
import ./arrangement { Arrangement }
import ./device
import ./world { World }

var arrangement: Arrangement? = none
var ink: List<F32> = []

// How many times the world's ink had been changed when it was copied.
var ink_changes = 0

pub fn keep(world: World) {
  @arrangement = world.arrangement
  if world.sheet.ink_changes != @ink_changes and not read_ink.running {
    read_ink(world.sheet.ink.cells, world.sheet.ink_changes)
  }
}

// The ink takes 4 MB, so this rests before it's copied again.
action read_ink(specks: gpu.Buffer<F32>, changes: Int) {
  skip if running

  @ink = await device.read_back(specks) else return
  @ink_changes = changes
  await sleep(500ms)
}

// A new world with the things and the ink that were kept, if any were.
pub fn restore() -> World? {
  @ink_changes = 0
  World.restored(try @arrangement, @ink)
}
