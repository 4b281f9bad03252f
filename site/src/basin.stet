// The tray and its currents, stepped together.
import graphics { Extent, Grid }
import shading { Vec2 }
import ./brush { Brush }
import ./cell { Cell, Silver }
import ./currents { Currents }
import ./trade { total }
import ./tray {
  Stream, Tray, all_follow, all_poured_off, developer_in, gets_light, gets_stream, is_blank,
  loses_no_liquid, none_idle, none_stopped_without_stop_bath, same_exposure,
}

pub const steps_per_second = 60
pub const rounds_per_step = 4

// An F32 would lose its fractions after hours, so this starts again every hour.
pub fn seconds_in(steps: Size) -> F32 { F32(steps % (3600 * steps_per_second)) / steps_per_second }

// The tray's rules hold here too, so nothing can get around them by swapping it for another.
pub type Basin {
  pub readonly tray: Tray,
  pub readonly currents: Currents,
  pub readonly steps: Size = 0,
}
  claim every method {
    if (old self).tray.is_balanced() { @tray.is_balanced() }
  }
  claim every method { all_follow((old self).cells(), @cells()) }
  claim every method { none_stopped_without_stop_bath((old self).cells(), @cells()) }
  claim every method {
    @tray.grid.width == old @tray.grid.width and @tray.grid.height == old @tray.grid.height
  }
  claim every method except [expose] { same_exposure((old self).cells(), @cells()) }
  claim every method except [pour_off] { loses_no_liquid((old self).cells(), @cells()) }
  claim every method except [pour, pour_off] {
    developer_in(@cells()) == developer_in((old self).cells())
      and total(@cells(), :stop) == total((old self).cells(), :stop)
  }

pub spec fn Basin.cells(self) -> [Cell] { @tray.grid.cells.items() }

pub fn Basin.new(width: Extent, height: Extent) -> Basin {
  claim is_blank(result.cells()) and result.tray.is_balanced()
  claim result.tray.grid.width == width and result.tray.grid.height == height

  Basin { tray: Tray(width, height), currents: Currents(width, height) }
}

pub fn Basin.expose(edit self, light: Grid<Silver>) {
  claim gets_light(old @tray.grid, @tray.grid, light)

  @tray.expose(light)
}

pub fn Basin.pour(edit self, stream: Stream) {
  claim gets_stream(old @tray.grid, @tray.grid, stream)
  claim match stream.chemical {
    :developer => total(@cells(), :stop) == total((old self).cells(), :stop)
    :stop_bath => developer_in(@cells()) == developer_in((old self).cells())
  }

  @tray.pour(stream)
}

// The currents go with the liquid.
pub fn Basin.pour_off(edit self) {
  claim all_poured_off((old self).cells(), @cells())

  @tray.pour_off()
  @currents = Currents(@tray.grid.width, @tray.grid.height)
}

pub fn Basin.step(edit self, tilt: Vec2, brush: Brush) {
  claim none_idle((old self).cells(), @cells())

  @currents.carry(rounds_per_step, brush)
  for _ in 0..rounds_per_step {
    invariant all_follow((old self).cells(), @cells())
    invariant none_stopped_without_stop_bath((old self).cells(), @cells())

    @currents.accelerate(@tray.grid, tilt)
    @tray.flow(@currents.proposed)
  }

  @currents.stir(brush)
  @tray.develop(@currents.stirring, cell.rounding_at(@steps))
  @steps += 1
}
