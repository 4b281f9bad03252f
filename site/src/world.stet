// Everything in the darkroom. The page sends it commands, steps it and draws it.
import gpu
import shading { Vec2, mix }
import ./arrangement { Arrangement }
import ./basin { Basin, seconds_in }
import ./brush { Brush }
import ./bubbles { Bubble }
import ./cell { Cell, Chemical }
import ./enlarger { Enlarger }
import ./hand { Hand, Tool }
import ./handling { Handling, Motion, Treatment }
import ./jug { Jug }
import ./layout { columns, rows }
import ./picture { keeps_what_is_stopped }
import ./pouring { Flood, Pouring }
import ./rocking
import ./sheet { Sheet }
import ./tally { RowTally, Tally }
import ./trade { total }
import ./tray {
  all_follow, all_poured_off, developer_in, is_blank, loses_no_liquid, none_idle,
  none_stopped_without_stop_bath, same_exposure,
}

// The paper is dry until the first liquid lands, and it can only be exposed while it's dry.
// It's finished when stop bath has reached all of it.
pub type Stage = dry | wet | finished

// Places are in cells.
pub type Command =
  | choose(Tool)
  | press(Vec2)
  | move(Vec2)
  | release
  | add_leaf
  | add_key
  | shuffle
  | clear
  | switch_enlarger
  | flood(Chemical)
  | pour_off
  | keep_rocking(Bool)
  | show_dye(Bool)
  | new_sheet
  | counted(sheet_number: Int, tally: Tally)

// These ease between 0.0 and 1.0: the two white lights, the false colors, and how far the things
// have been lifted off the paper.
pub data Fades { enlarger: F32 = 0, room: F32 = 0, dye: F32 = 0, lifted: F32 = 0 }

// It has no clock but its basin's, which only runs while this sheet is wet. `rocking_began` is what
// that said when Keep rocking was last switched.
pub type World {
  pub readonly stage: Stage = :dry,
  pub readonly arrangement: Arrangement,
  pub readonly sheet: Sheet,
  pub readonly enlarger: Enlarger,
  pub readonly basin: Basin,
  pub readonly bubbles: gpu.Buffer<Bubble>,
  pub readonly hand: Hand = Hand {},
  pub readonly keeps_rocking: Bool = false,
  rocking_began: Size = 0,
  pub readonly shows_dye: Bool = false,
  pub readonly tilt: Vec2 = Vec2.zero(),
  pub readonly brush: Brush = Brush {},
  pub readonly jug: Jug = Jug {},
  pub readonly flood: Flood? = none,
  is_drained: Bool = false,
  pub readonly pour_offs: Int = 0,
  motion: Motion = Motion {},
  pub readonly handling: Handling,
  pub readonly tally: Tally = Tally {},
  pub readonly sheet_number: Int = 0,
  pub readonly fades: Fades = Fades {},
}
  // Paper only counts as dry while nothing has gone into the tray.
  claim every method {
    if @sheet_number == old @sheet_number and @stage is :dry { identical(@basin, old @basin) }
  }
  // No light falls on paper that has been wet.
  claim @stage is :dry or @enlarger.is_done()
  // A flood of stop bath is only poured on a print that's developing, and it goes on for as long as
  // that print does.
  claim @flood?.chemical != :stop_bath or @stage is :wet
  claim every pub method {
    if old @flood?.chemical == :stop_bath and @stage is :wet { @flood?.chemical == :stop_bath }
  }
  // There's always exactly one unit of spent developer for each unit of dark silver, either in the
  // tray or poured off.
  claim every method {
    if (old self).basin.tray.is_balanced() { @basin.tray.is_balanced() }
  }
  // While a sheet lies in the tray, only Pour off takes liquid out or leaves it drained. `obey`
  // claims the same of its other commands.
  claim every method except [obey, pour_off] {
    if @sheet_number == old @sheet_number {
      loses_no_liquid((old self).cells(), @cells()) and (old @is_drained or not @is_drained)
    }
  }
  // For as long as a sheet is in the tray, no cell fades and no stopped cell changes its shade.
  claim every method {
    if @sheet_number == old @sheet_number {
      all_follow((old self).cells(), @cells())
    } else {
      is_blank(@cells())
    }
  }
  // Wet paper never dries, and the light that it had is all that it ever gets.
  claim every method {
    if @sheet_number == old @sheet_number and old @stage is not :dry {
      @stage is not :dry
        and same_exposure((old self).cells(), @cells())
        and @sheet.has_same_light(old @sheet)
    }
  }
  // So whatever has been stopped looks the same, until there's a new sheet.
  claim every pub method {
    if @sheet_number == old @sheet_number and old @stage is not :dry {
      keeps_what_is_stopped(old @sheet, old @basin.tray.grid, @sheet, @basin.tray.grid)
    }
  }

spec fn World.cells(self) -> [Cell] { @basin.cells() }

pub fn World.new(seed: Int) -> World {
  claim is_blank(result.cells()) and result.basin.tray.is_balanced()

  World {
    arrangement: Arrangement(seed),
    sheet: Sheet(5),
    enlarger: Enlarger(),
    basin: Basin(columns, rows),
    bubbles: bubbles.none_yet(),
    handling: Handling(),
  }
}

// A fresh sheet under another world's things and ink. `ink` is empty if there never was any.
pub fn World.restored(take arrangement: Arrangement, ink: [F32]) -> World {
  claim is_blank(result.cells()) and result.basin.tray.is_balanced()

  var world = World(0)
  arrangement.put_down()
  world.arrangement = arrangement
  if not ink.is_empty() { world.sheet.restore_ink(ink) }
  world
}

// ## Commands

pub fn World.obey(edit self, command: Command) {
  // Only time changes what's in the tray, unless the person asks for a new sheet or pours it off.
  claim if command is :new_sheet {
    @sheet_number > old @sheet_number and @stage is :dry and is_blank(@cells())
  } else {
    @sheet_number == old @sheet_number and (command is :pour_off or identical(@basin, old @basin))
  }

  // Only the things, the drawing and Dye carry over to a new sheet, along with the hand's place and
  // what's fading from sight. Its paper, basin and bubbles are newly made, and all the rest is as
  // it is in a new world.
  claim if command is :new_sheet {
    @is_waiting() and identical(self, World {
      arrangement: @arrangement,
      sheet: @sheet,
      enlarger: Enlarger(),
      basin: @basin,
      bubbles: @bubbles,
      hand: Hand { at: old @hand.at },
      shows_dye: old @shows_dye,
      jug: @jug,
      handling: Handling(),
      sheet_number: @sheet_number,
      fades: @fades,
    })
  }

  // No other command drains the tray or ends its being drained, but a new sheet isn't drained.
  claim command is :pour_off or @is_drained == (old @is_drained and command is not :new_sheet)

  // Pour off leaves just the film, and touches nothing but the liquid. It works on a print that's
  // developing, except during a flood, and at any other time it does nothing.
  claim if command is :pour_off {
    if old (@stage is :wet and @flood is none) {
      all_poured_off((old self).cells(), @cells()) and identical(self, World {
        ..old self,
        basin: @basin,
        bubbles: @bubbles,
        motion: @motion,
        is_drained: true,
        pour_offs: @pour_offs,
      })
    } else {
      identical(self, old self)
    }
  }

  // A print is finished by a full count of its own sheet, and by nothing else.
  claim if command is not :new_sheet {
    (@stage is :finished) == old (@stage is :finished or @is_finished_by(command))
  }

  claim if old @is_finished_by(command) { @hand.tool is :rock }

  // Any other count only changes the figures, so it can't undo what the person has done.
  claim if command is :counted(..) and not old @is_finished_by(command) {
    identical(self, World { ..old self, tally: @tally })
  }

  // Stop bath is never refused to a print that's developing.
  claim if command is :flood(:stop_bath) and old @stage is :wet { @flood?.chemical == :stop_bath }

  match command {
    :choose(tool) => @choose(tool)
    :press(place) => @press(place)
    :move(place) => @move(place)
    :release => @release()
    :add_leaf => @rearrange((edit things) => things.add_leaf())
    :add_key => @rearrange((edit things) => things.add_key())
    :shuffle => @rearrange((edit things) => things.shuffle())
    :clear => @clear()
    :switch_enlarger => @switch_enlarger()
    :flood(chemical) => @start_flood(chemical)
    :pour_off => @pour_off()
    :keep_rocking(is_on) => (@keeps_rocking, @rocking_began) = (is_on, @basin.steps)
    :show_dye(is_on) => @shows_dye = is_on
    :new_sheet => @start_new_sheet()
    :counted(sheet_number, tally) => @note(sheet_number, tally)
  }
}

// Work that a command would throw away.
pub type Loss = print | drawing

pub fn World.loss_by(self, command: Command) -> Loss? {
  match command {
    :new_sheet if @stage is :wet and @enlarger.percent() > 0 => :print
    :clear if @stage is :dry and @sheet.has_drawing => :drawing
    else => none
  }
}

spec fn World.is_finished_by(self, command: Command) -> Bool {
  :counted(sheet_number, tally) = command else return false
  @stage is :wet and sheet_number == @sheet_number and tally.percent_stopped() >= 100
}

fn World.choose(edit self, tool: Tool) {
  if tool.needs_dry_paper and @stage is not :dry { return }
  @release()
  @hand.tool = tool
}

fn World.press(edit self, place: Vec2) {
  (@hand.at, @hand.is_down) = (place, true)
  if @hand.tool is :arrange { @rearrange((edit things) => things.pick_up(place)) }
  @move(place)
}

fn World.move(edit self, place: Vec2) {
  if @hand.is_using(:arrange) { @rearrange((edit things) => things.drag_to(place)) }
  if @hand.is_using(:pen) {
    @record_light()
    @sheet.draw_line(@hand.at, place)
  }

  @hand.at = place
}

fn World.release(edit self) {
  if @hand.is_using(:arrange) { @rearrange((edit things) => things.put_down()) }
  @hand.is_down = false
}

fn World.rearrange(edit self, change: fn(edit Arrangement)) {
  if @stage is not :dry { return }
  @record_light()
  change(edit @arrangement)
}

fn World.clear(edit self) {
  @rearrange((edit things) => things.clear())
  if @stage is :dry { @sheet.wipe_ink() }
}

fn World.switch_enlarger(edit self) {
  if @enlarger.is_on() or @stage is not :dry {
    @enlarger.switch_off()
  } else {
    @enlarger.switch_on()
  }
}

// The page disables its buttons a frame late, so it may ask for a flood at the wrong time.
fn World.start_flood(edit self, chemical: Chemical) {
  if @flood?.chemical == :stop_bath or (chemical is :stop_bath and @stage is not :wet) { return }
  @flood = Flood(chemical)
}

// This too may be asked for at the wrong time.
fn World.pour_off(edit self) {
  if @stage is not :wet or @flood is not none { return }
  @basin.pour_off()
  @bubbles = bubbles.none_yet()
  @motion = Motion {}
  @is_drained = true
  @pour_offs += 1
}

fn World.record_light(edit self) {
  amount = @enlarger.take_light()
  if amount > 0 { @sheet.expose(@arrangement.things, amount) }
}

// The things come back where they were, so that one picture can be developed in several ways.
fn World.start_new_sheet(edit self) {
  @sheet.replace_paper()
  @basin = Basin(columns, rows)
  @enlarger = Enlarger()
  @bubbles = bubbles.none_yet()
  @handling = Handling()
  @tally = Tally {}
  @sheet_number += 1
  @flood = none
  (@is_drained, @pour_offs) = (false, 0)
  (@keeps_rocking, @rocking_began) = (false, 0)
  (@tilt, @brush, @motion) = (Vec2.zero(), Brush {}, Motion {})
  @stage = :dry
  @choose(:arrange)
}

// A count takes a while to come back from the GPU, so it may be of a sheet that has gone. Dry paper
// has nothing to count.
fn World.note(edit self, sheet_number: Int, tally: Tally) {
  if sheet_number != @sheet_number or @stage is :dry { return }
  @tally = tally
  if @stage is :finished or tally.percent_stopped() < 100 { return }
  @stage = :finished
  @shows_dye = false
  if @flood?.chemical == :stop_bath { @flood = none }

  // A brush would lie across the print. A hand that's rocking the tray needn't let go.
  if @hand.tool is not :rock { @choose(:rock) }
}

// ## Time

pub fn World.step(edit self) {
  claim @sheet_number == old @sheet_number and (@stage is :finished) == old (@stage is :finished)
  claim @stage is :dry or none_idle((old self).cells(), @cells())
  claim none_stopped_without_stop_bath((old self).cells(), @cells())

  // The amount of each liquid only changes while the person is pouring that liquid.
  claim (old self).may_pour(:developer)
    or developer_in(@cells()) == developer_in((old self).cells())
  claim (old self).may_pour(:stop_bath)
    or total(@cells(), :stop) == total((old self).cells(), :stop)

  // A tray stays drained unless developer is being poured, and never once any has landed.
  claim if old @is_drained and not (old self).may_pour(:developer) { @is_drained }
  claim if @is_drained { developer_in(@cells()) == developer_in((old self).cells()) }

  // A flood of stop bath never runs out by itself.
  claim if old @flood?.chemical == :stop_bath { @flood?.chemical == :stop_bath }

  // Dry paper can wait for any time, and nothing in the world will know. Only the enlarger's light
  // adds up, the lamps and tools fade in or out, and a brush in the air keeps up with the hand.
  claim if old @is_waiting() {
    (old @enlarger.is_on() or identical(@enlarger, old @enlarger)) and identical(self, World {
      ..old self,
      enlarger: @enlarger,
      fades: @fades,
      jug: @jug,
      brush: Brush { ..old @brush, at: @brush.at, presence: @brush.presence },
    })
  }

  @enlarger.step()
  @brush.follow(@hand.at, @hand.tool is :brush, @hand.is_down)
  tilt = @tilt.mix(@wanted_tilt(), 0.12)

  // A drained tray has nothing to set sloshing.
  if not @is_drained { @motion.follow(tilt - @tilt, @brush) }
  @tilt = tilt
  pouring = @next_pouring()
  @jug.follow(pouring)
  if pouring is some(now) { @pour(now) }
  if @stage is not :dry {
    @basin.step(@tilt, @brush)
    bubbles.drift(edit @bubbles, @basin)
  }

  if @stage is :wet and @flood?.chemical != :stop_bath { @handling.add_step(@treatment()) }
  @fades = Fades {
    enlarger: ease(@fades.enlarger, @enlarger.is_on(), 0.2),
    room: ease(@fades.room, @stage is :finished, if @stage is :dry { 0.3 } else { 0.05 }),
    dye: ease(@fades.dye, @shows_dye, 0.12),
    lifted: ease(@fades.lifted, @stage is not :dry, 0.12),
  }

  proof if old @stage is not :dry {
    picture.stopped_places_keep_their_color(
      old @sheet,
      old @basin.tray.grid,
      @sheet,
      @basin.tray.grid,
    )
  }
}

// The paper is dry, and nothing is moving or about to be poured.
spec fn World.is_waiting(self) -> Bool {
  @stage is :dry
    and @flood is none
    and not @hand.is_down
    and identical(@tilt, Vec2.zero())
    and @motion.is_calm()
    and identical(@brush, Brush {
      at: @brush.at,
      heading: @brush.heading,
      presence: @brush.presence,
    })
}

spec fn World.may_pour(self, chemical: Chemical) -> Bool {
  @flood?.chemical == chemical or match chemical {
    :developer => @hand.is_using(:jug) or @hand.is_using(:brush)
    :stop_bath => @hand.is_using(:dropper)
  }
}

fn World.pour(edit self, pouring: Pouring) {
  claim @stage == old @stage or (old @stage is :dry and @stage is :wet)
  claim @flood == old @flood
  claim if old @is_drained and pouring.spout.chemical is :stop_bath { @is_drained }
  claim if @is_drained { developer_in(@cells()) == developer_in((old self).cells()) }
  claim none_stopped_without_stop_bath((old self).cells(), @cells())
  claim match pouring.spout.chemical {
    :developer => total(@cells(), :stop) == total((old self).cells(), :stop)
    :stop_bath => developer_in(@cells()) == developer_in((old self).cells())
  }

  stream = pouring.stream() else return
  if @stage is :dry { @wet_the_paper() }
  @basin.pour(stream)
  if stream.chemical is :developer { @is_drained = false }
  if @basin.steps % pouring.spout.steps_per_bubble == 0 {
    bubbles.churn(edit @bubbles, pouring.at, @basin.steps)
  }
}

pub fn World.count_rows(self) -> gpu.Buffer<RowTally> {
  tally.count_rows(@basin.tray.grid, @basin.tray.spent_poured_off)
}

pub fn World.treatment(self) -> Treatment {
  if @is_drained { :drained } else { @motion.treatment() }
}

fn World.wanted_tilt(self) -> Vec2 {
  if @stage is :dry { return Vec2.zero() }
  if @hand.is_using(:rock) { return rocking.pressed_at(@hand.at) }
  if not @keeps_rocking { return Vec2.zero() }
  rocking.steady(seconds_in(@basin.steps - @rocking_began))
}

fn World.next_pouring(edit self) -> Pouring? {
  claim if result is some(pouring) { (old self).may_pour(pouring.spout.chemical) }
  claim identical(self, World { ..old self, flood: @flood })

  if edit @flood is some(flood) and flood.step() is some(pouring) { return pouring }
  @flood = none
  if @hand.is_using(:jug) { return Pouring { spout: :jug, at: @hand.at } }
  if @hand.is_using(:dropper) { return Pouring { spout: :dropper, at: @hand.at } }

  // A brush brings its own developer to dry paper. In a full tray that would only make waves.
  if @hand.is_using(:brush) and not @is_flooded() {
    return Pouring { spout: :brush, at: @brush.at }
  }

  none
}

// A count from before the last Pour off is of liquid that has gone, even if it has only just come
// back from the GPU.
fn World.is_flooded(self) -> Bool { @tally.pour_offs == @pour_offs and @tally.is_flooded() }

fn World.wet_the_paper(edit self) {
  proved require @stage is :dry

  @enlarger.switch_off()
  @record_light()
  if @hand.tool.needs_dry_paper { @choose(:rock) }
  @basin.expose(@sheet.light_owed(@basin.tray.grid))
  @stage = :wet
}

fn ease(value: F32, is_on: Bool, rate: F32) -> F32 {
  mix(value, if is_on { 1 } else { 0 }, rate)
}
