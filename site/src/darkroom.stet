// The page's state. While there's a GPU, it steps the world and draws it on each frame.
import browser
import gpu
import graphics
import page
import shading { Camera2d, Vec2, vec2 }
import widgets/dialog
import widgets/toasts
import ./backup
import ./basin { seconds_in, steps_per_second }
import ./device
import ./drawing
import ./layout { Area }
import ./line { Maker }
import ./picture
import ./prints { Finished }
import ./readings
import ./status { Status }
import ./tally { RowTally, Tally }
import ./tray { all_poured_off }
import ./tutor { Tutor }
import ./world { Command, Loss, World }

const step_milliseconds = 1000.0 / F64(steps_per_second)

pub var status = Status {}
var tutor: Tutor? = Tutor()
pub live is_demonstrating = @tutor is not none
var screen: HTMLCanvasElement? = none
var has_been_used = false
var held_by: Holder? = none

// A command that's waiting for the next frame, and whether it may throw away the person's work.
data Order { command: Command, may_discard: Bool = false }

var inbox: List<Order> = []

pub fn draw_on(canvas: HTMLCanvasElement) { @screen = canvas }

// Passes on what the person does, which the world obeys on its next frame. Anything more than
// looking ends the demonstration.
pub fn send(command: Command) {
  if device.has_gpu != true { return }
  if @is_demonstrating and command is :move(_) | :release { return }
  is_only_looking = command is :move(_) | :release | :show_dye(_)
  if not is_only_looking and takes_over() { insist_on(command) } else { request(command) }
}

// Makes the darkroom the person's. Returns whether it was the tutor's, who needn't be asked.
pub fn takes_over() -> Bool {
  @has_been_used = true
  if not @is_demonstrating { return false }
  end_demonstration()
  true
}

fn request(command: Command) { @inbox.push(Order { command }) }

pub fn insist_on(command: Command) { @inbox.push(Order { command, may_discard: true }) }

// Whether the person has done anything in the darkroom since the tutor last had it.
pub fn holds_own_work() -> Bool { @has_been_used }

pub action switch_demonstration() {
  skip if running

  if @is_demonstrating {
    end_demonstration()
  } else if not holds_own_work() or await agrees_to_clear() {
    start_demonstration()
  }
}

fn agrees_to_clear() -> Bool {
  await dialog.confirm(
    "Start the demonstration?",
    detail: "It clears away your things, your drawing and the sheet that's in the tray.",
    accept: "Clear and start",
    decline: "Keep my work",
    is_destructive: true,
  )
}

// The person may have left the paper bare, so the tutor lays out things of its own.
pub fn start_demonstration() {
  @tutor = Tutor()
  @has_been_used = false
  for command in [Command.release, :new_sheet, :clear, :shuffle] { insist_on(command) }
}

fn end_demonstration() {
  @tutor = none
  request(:release)
}

// The world has only one hand, so other holders are ignored while one has it down.
pub type Holder = pointer(id: Int) | keyboard

pub fn press(holder: Holder, place: Vec2) {
  if @held_by is not none and @held_by != holder { return }
  @held_by = holder
  send(:press(place))
}

pub fn move(holder: Holder, place: Vec2) {
  if @held_by is none or @held_by == holder { send(:move(place)) }
}

pub fn release(holder: Holder) {
  if @held_by != holder { return }
  @held_by = none
  send(:release)
}

// The place that a pointer on the canvas is over, in cells.
pub fn place_of(event: PointerEvent) -> Vec2 {
  camera = camera_of(vec2(F32(event.width), F32(event.height)))
  camera.top_left + vec2(F32(event.x), F32(event.y)) * (camera.size.x / F32(max(event.width, 1.0)))
}

task play {
  run while device.has_gpu == true and @screen is some(canvas)

  var world = recover() else World(Random.below(1_000_000))
  var steps: Size = 0
  var last_frame = await Window.next_frame(), unspent = step_milliseconds / 4.0
  loop {
    // A print that's finished in this frame belongs to whoever had the darkroom in the last.
    maker: Maker = if @is_demonstrating { :tutor } else { :person }
    now = await Window.next_frame()

    // Steps are all the same length. A hidden tab gets no frames, so the gap is limited.
    unspent = min(unspent + now - last_frame, 4.25 * step_milliseconds)
    last_frame = now
    for order in replace(edit @inbox, []) { pass_on(edit world, order, maker) }
    while unspent >= step_milliseconds {
      if edit @tutor is some(tutor) and tutor.step(world.stage) is some(command) {
        world.obey(command)
      }

      world.step()
      steps += 1
      unspent -= step_milliseconds
    }

    if world.stage is not :dry and not report.running {
      report(world.sheet_number, world.pour_offs, world.count_rows())
    }

    backup.keep(world)
    @status = Status.of_world(world)
    graphics.resize_to_display(canvas)
    drawing.draw(
      world,
      seconds_in(steps),
      canvas,
      camera_of(vec2(F32(canvas.client_width), F32(canvas.client_height))),
    )
  }
}

// The sheet goes with a lost GPU, and so does any lesson that was under way.
fn recover() -> World? {
  world = try backup.restore()
  if @is_demonstrating {
    @tutor = Tutor()
  } else {
    toasts.show(
      "The browser reset its graphics, so this is a new sheet. Your things, your drawing and the prints on the line were kept.",
      kind: :warning,
      duration: 0s,
    )
  }

  world
}

fn pass_on(edit world: World, order: Order, maker: Maker) {
  // Without leave, no command takes away a wet sheet that has had light. Pour off only takes the
  // liquid that stands over it.
  claim if not order.may_discard and old (world.stage is :wet and world.enlarger.percent() > 0) {
    world.sheet_number == old world.sheet_number
      and (identical(world.basin, old world.basin)
        or (order.command is :pour_off
          and all_poured_off((old world).basin.cells(), world.basin.cells())))
  }

  // Nor does one wipe away a drawing. It's left as it was, or the pen adds to it.
  claim if not order.may_discard and old world.sheet.has_drawing {
    world.sheet.has_drawing
      and (order.command is :press(_) | :move(_) or identical(world.sheet.ink, old world.sheet.ink))
  }

  if not order.may_discard {
    // A question's dialog keeps keys from the page, but some may have come before it was drawn.
    if ask_before.running and order.command is not :move(_) | :release | :counted(..) { return }

    // This goes by the world, since the status is a frame behind it.
    if world.loss_by(order.command) is some(loss) {
      ask_before(order.command, loss)
      return
    }
  }

  if order.command is :add_leaf | :add_key and world.arrangement.is_full() {
    toasts.show("The paper is full. Drag something off it to make room.")
  }

  // A new sheet's first count mustn't wait for the last one's.
  if order.command is :new_sheet { report.stop() }
  was_wet = world.stage is :wet
  world.obey(order.command)
  if was_wet and world.stage is :finished { prints.collect(finished_sheet(world), maker) }
}

fn finished_sheet(world: World) -> Finished {
  claim readings.is_paper_in(result.paper.items(), world.basin.tray.grid)
  claim result.exposure == world.enlarger.percent()

  Finished {
    pixels: picture.print(world.sheet, world.basin.tray.grid),
    paper: readings.paper_in(world.basin.tray.grid),
    exposure: world.enlarger.percent(),
    treatment: world.handling.summary(),
  }
}

action ask_before(command: Command, loss: Loss) {
  skip if running

  if await agrees_to(loss) { insist_on(command) }
}

fn agrees_to(loss: Loss) -> Bool {
  match loss {
    :print => await dialog.confirm(
      "Start a new sheet?",
      detail: "The print in the tray will be lost, unless stop bath has finished it by then.",
      accept: "Start a new sheet",
      decline: "Keep this sheet",
      is_destructive: true,
    )
    :drawing => await dialog.confirm(
      "Clear the paper?",
      detail: "It wipes away your drawing, and takes the things off.",
      accept: "Clear the paper",
      decline: "Keep my drawing",
      is_destructive: true,
    )
  }
}

// Reads a count back from the GPU without holding up a frame, and then rests before the next.
action report(sheet_number: Int, pour_offs: Int, rows: gpu.Buffer<RowTally>) {
  skip if running

  counted = await device.read_back(rows) else return
  request(:counted(sheet_number, Tally { ..tally.add_up(counted), pour_offs }))
  await sleep(200ms)
}

// The canvas fills the window, and the page's layout leaves a gap in the controls for the tray.
fn camera_of(size: Vec2) -> Camera2d {
  gap = page.rect("#stage") else panic("the page has no stage")
  layout.camera_for(size, Area {
    corner: vec2(F32(gap.x), F32(gap.y)),
    size: vec2(F32(gap.width), F32(gap.height)),
  })
}
