// The demonstration's script. It has the same commands to work with as a person does.
import math { tau }
import shading { Vec2, direction, sin, vec2 }
import ./layout { tray_center }
import ./world { Command }

// Times are in seconds.
pub type Cue = say(Command) | wait(F32) | trace(Path, F32) | wait_until_finished

pub type Path = wave(y: F32) | rosette | swirl | spot(Vec2)

// The place along a path, as `along` goes from 0.0 to 1.0.
pub fn Path.at(self, along: F32) -> Vec2 {
  match self {
    :wave(y) => vec2(22 + along * 244, y + sin(along * 7 + y * 0.02) * 16)
    :rosette => tray_center
      + (direction(along * tau * 2) * 44 + direction(along * tau * -5) * 28) * vec2(1.3, 1)
    :swirl => tray_center + direction(along * 15) * vec2(104, 70) * (1 - along * 0.9)
    :spot(place) => place
  }
}

// One picture is developed in three ways, to compare, and then there are some experiments.
pub fn course() -> List<Cue> {
  print([], left_still())
    + print([], rocked())
    + print([], brushed())
    + print(drawn_rosette(), flood() + [:wait(20)])
    + print(new_things(), painted())
    + print(new_things(), dripped())
    + [:say(:new_sheet)]
    + new_things()
}

// All of the steps for one print, around the two parts that vary.
fn print(composing: List<Cue>, developing: List<Cue>) -> List<Cue> {
  start: List<Cue> = [:say(:new_sheet)]
  expose: List<Cue> = [:wait(2), :say(:switch_enlarger), :wait(2.8)]
  finish: List<Cue> = [:say(:flood(:stop_bath)), :wait_until_finished, :wait(4.5)]
  start + composing + expose + developing + finish
}

fn new_things() -> List<Cue> { [:say(:clear), :say(:shuffle)] }

fn drawn_rosette() -> List<Cue> { [:say(:clear), :say(:choose(:pen)), :trace(:rosette, 4)] }

fn flood() -> List<Cue> { [:say(:flood(:developer))] }

fn left_still() -> List<Cue> {
  flood() + [:wait(12), :say(:show_dye(true)), :wait(5), :say(:show_dye(false)), :wait(3)]
}

fn rocked() -> List<Cue> {
  flood() + [:wait(2), :say(:keep_rocking(true)), :wait(15), :say(:keep_rocking(false))]
}

fn brushed() -> List<Cue> {
  flood() + [
    :wait(6.5),
    :say(:choose(:brush)),
    :trace(:wave(55), 1.8),
    :trace(:wave(108), 1.8),
    :trace(:wave(161), 1.8),
    :say(:choose(:rock)),
    :wait(1),
  ]
}

fn painted() -> List<Cue> {
  [:say(:choose(:brush)), :trace(:swirl, 6), :say(:choose(:rock)), :wait(4)]
}

// Drops that land earlier freeze paler patches.
fn dripped() -> List<Cue> {
  flood() + [
    :wait(5),
    :say(:choose(:dropper)),
    :trace(:spot(vec2(205, 75)), 0.5),
    :wait(1),
    :trace(:spot(vec2(75, 80)), 0.5),
    :wait(1),
    :trace(:spot(vec2(150, 150)), 0.5),
    :wait(2),
    :say(:choose(:rock)),
    :say(:keep_rocking(true)),
    :wait(5),
    :say(:keep_rocking(false)),
  ]
}
