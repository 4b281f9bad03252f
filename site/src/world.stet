// Everything in the darkroom. The page sends it commands, steps it and draws it.
import shading { Vec2, mix }
import ./arrangement { Arrangement }
import ./basin { Basin }
import ./cell { Chemical }
import ./enlarger { Enlarger }
import ./jug { Jug }
import ./layout { columns, rows }
import ./pouring { Flood, Pouring }
import ./sheet { Sheet }

// The paper is dry until the first liquid lands, and it can only be exposed while it's dry.
pub type Stage = dry | wet

// Places are in cells.
pub type Command =
  | press(Vec2)
  | move(Vec2)
  | release
  | add_leaf
  | add_key
  | shuffle
  | clear
  | switch_enlarger
  | flood(Chemical)
  | new_sheet

// These ease between 0.0 and 1.0: the enlarger's brightness, and how far the things have been
// lifted off the paper.
pub data Fades { enlarger: F32 = 0, lifted: F32 = 0 }

pub type World {
  pub readonly stage: Stage = :dry,
  pub readonly arrangement: Arrangement,
  pub readonly sheet: Sheet,
  pub readonly enlarger: Enlarger,
  pub readonly basin: Basin,
  pub readonly jug: Jug = Jug {},
  pub readonly flood: Flood? = none,
  pub readonly fades: Fades = Fades {},
  pub readonly steps: Int = 0,
}

pub fn World.new(seed: Int) -> World {
  World {
    arrangement: Arrangement(seed),
    sheet: Sheet(5),
    enlarger: Enlarger(),
    basin: Basin(columns, rows),
  }
}

// ## Commands

pub fn World.obey(edit self, command: Command) {
  match command {
    :flood(chemical) => @flood = Flood(chemical)
    :new_sheet => @start_new_sheet()
    else => if @stage is :dry { @compose(command) }
  }
}

fn World.compose(edit self, command: Command) {
  if command is :move(_) and @arrangement.grip is none { return }
  @record_light()
  match command {
    :press(place) => @arrangement.pick_up(place)
    :move(place) => @arrangement.drag_to(place)
    :release => @arrangement.put_down()
    :add_leaf => @arrangement.add_leaf()
    :add_key => @arrangement.add_key()
    :shuffle => @arrangement.shuffle()
    :clear => @arrangement.clear()
    :switch_enlarger => if @enlarger.is_on() {
      @enlarger.switch_off()
    } else {
      @enlarger.switch_on()
    }
    else => {}
  }
}

fn World.record_light(edit self) {
  amount = @enlarger.take_light()
  if amount > 0 { @sheet.expose(@arrangement.things, amount) }
}

// The things come back where they were, so that one picture can be developed in several ways.
fn World.start_new_sheet(edit self) {
  @sheet.replace_paper()
  @basin = Basin(columns, rows)
  @enlarger = Enlarger()
  @flood = none
  @stage = :dry
}

// ## Time

pub fn World.step(edit self) {
  @steps += 1
  @enlarger.step()
  pouring = @next_pouring()
  @jug.follow(pouring)
  if pouring?.stream() is some(stream) {
    if @stage is :dry { @wet_the_paper() }
    @basin.tray.pour(stream)
  }

  if @stage is :wet { @basin.step(Vec2.zero()) }
  @fades.enlarger = ease(@fades.enlarger, @enlarger.is_on(), 0.2)
  @fades.lifted = ease(@fades.lifted, @stage is not :dry, 0.12)
}

fn World.next_pouring(edit self) -> Pouring? {
  if edit @flood is some(flood) and flood.step() is some(pouring) { return pouring }
  @flood = none
  none
}

fn World.wet_the_paper(edit self) {
  @enlarger.switch_off()
  @record_light()
  @arrangement.put_down()
  @basin.tray.expose(@sheet.light_owed(@basin.tray.grid))
  @stage = :wet
}

fn ease(value: F32, is_on: Bool, rate: F32) -> F32 {
  mix(value, if is_on { 1 } else { 0 }, rate)
}
