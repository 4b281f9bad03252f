// What's poured into the tray, and where.
import shading { Vec2, direction, sin, vec2 }
import ./basin { steps_per_second }
import ./cell { Amount, Chemical }
import ./layout { columns, rows, tray_center }
import ./tray { Radius, Stream }

// `amount` is what lands at the middle of the stream in one step.
pub table Spout   | chemical: Chemical | radius: Radius | amount: Amount | steps_per_bubble: Int {
  developer_flood | :developer         | 30             | 52_000         | 1
  jug             | :developer         | 11             | 60_000         | 3
  brush           | :developer         | 17             | 8_000          | 11
  stop_flood      | :stop_bath         | 32             | 900            | 3
  dropper         | :stop_bath         | 4              | 150            | 17
}

pub data Pouring { spout: Spout, at: Vec2 }

// Whatever misses the tray is spilled.
pub fn Pouring.stream(self) -> Stream? {
  if not (0 <= @at.x < columns and 0 <= @at.y < rows) { return none }
  Stream {
    chemical: @spout.chemical,
    x: i32(@at.x.to_int_clamped(0, columns)),
    y: i32(@at.y.to_int_clamped(0, rows)),
    radius: @spout.radius,
    amount: @spout.amount,
  }
}

// A jug that's emptied over the whole sheet, by itself.
pub type Flood { pub readonly chemical: Chemical, steps: Int = 0 }

const developer_seconds: F32 = 2.5

pub fn Flood.new(chemical: Chemical) -> Flood { Flood { chemical } }

// Moves the jug on by a step. Returns none once it's empty.
pub fn Flood.step(edit self) -> Pouring? {
  claim if result is some(pouring) { pouring.spout.chemical == old @chemical }

  @steps += 1
  seconds = F32(@steps) / steps_per_second
  match @chemical {
    :developer => sweep(seconds / developer_seconds)
    :stop_bath => circle(seconds)
  }
}

fn sweep(progress: F32) -> Pouring? {
  if progress > 1 { return none }
  at = tray_center + vec2(progress * 150 - 70, sin(progress * 5 + 1.5) * 26)
  Pouring { spout: :developer_flood, at }
}

// Stop bath goes in gently, since a splash would develop whatever it hadn't reached yet. It spirals
// outward, and goes on until the world sees that the whole sheet has been stopped.
fn circle(seconds: F32) -> Pouring {
  reach = vec2(100, 66) * min(0.2 + seconds * 0.7, 1)
  Pouring { spout: :stop_flood, at: tray_center + direction(seconds * 2.1 + 2) * reach }
}
