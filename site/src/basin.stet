// The tray and its currents, stepped together.
import graphics { Extent }
import shading { Vec2 }
import ./brush { Brush }
import ./cell
import ./currents { Currents }
import ./tray { Tray }

pub const steps_per_second = 60
pub const rounds_per_step = 4

pub type Basin { pub tray: Tray, pub readonly currents: Currents, steps: Size = 0 }

pub fn Basin.new(width: Extent, height: Extent) -> Basin {
  Basin { tray: Tray(width, height), currents: Currents(width, height) }
}

pub fn Basin.step(edit self, tilt: Vec2, brush: Brush) {
  @currents.carry(rounds_per_step, brush)
  for _ in 0..rounds_per_step {
    @currents.accelerate(@tray.grid, tilt)
    @tray.flow(@currents.proposed)
  }

  @currents.stir(brush)
  @tray.develop(@currents.stirring, cell.rounding_at(@steps))
  @steps += 1
}
