// The buttons. Each has a key, and a tooltip that names it.
import icons { Icon }
import widgets/shortcuts
import ./darkroom
import ./status { Status }
import ./world { Command }

table Control  | label: Str     | keys: Str | icon: icons.Drawing   | tip: Str {
  leaf         | "Leaf"         | "l"       | icons.leaf            | "Add a leaf"
  key          | "Key"          | "k"       | icons.key_round       | "Add a key"
  shuffle      | "Shuffle"      | "x"       | icons.shuffle         | "Lay out other things"
  clear        | "Clear"        | "c"       | icons.eraser          | "Take away the things and the ink"
  arrange      | "Move"         | "1"       | icons.hand            | "Drag things about, or off the paper"
  pen          | "Draw"         | "2"       | icons.pen_line        | "Draw a shape that holds back the light"
  rock         | "Rock"         | "3"       | icons.move_horizontal | "Press on a side of the tray to tip it"
  brush        | "Brush"        | "4"       | icons.paintbrush      | "Sweep fresh developer over the paper"
  jug          | "Jug"          | "5"       | icons.beaker          | "Hold to pour developer where you like"
  dropper      | "Dropper"      | "6"       | icons.pipette         | "Hold to drip stop bath on one place"
  keep_rocking | "Keep rocking" | "r"       | icons.waves           | "Have the tray rock by itself"
  dye          | "Dye"          | "v"       | icons.eye             | "Color the developer by how spent it is"
  pour_off     | "Pour off"     | "p"       | icons.droplet_off     | "Tip out all the liquid but the film"
  expose       | "Expose"       | "e"       | icons.lightbulb       | "Switch the enlarger on or off"
  develop      | "Develop"      | "d"       | icons.flask_conical   | "Flood the tray with developer"
  stop         | "Stop bath"    | "s"       | icons.snowflake       | "Freeze the whole print"
  new_sheet    | "New sheet"    | "n"       | icons.file            | "Start again, with the same things"
}

fn Control.command(self, status: Status) -> Command {
  match self {
    :leaf => :add_leaf
    :key => :add_key
    :shuffle => :shuffle
    :clear => :clear
    :arrange => :choose(:arrange)
    :pen => :choose(:pen)
    :rock => :choose(:rock)
    :brush => :choose(:brush)
    :jug => :choose(:jug)
    :dropper => :choose(:dropper)
    :keep_rocking => :keep_rocking(not status.keeps_rocking)
    :dye => :show_dye(not status.shows_dye)
    :pour_off => :pour_off
    :expose => :switch_enlarger
    :develop => :flood(:developer)
    :stop => :flood(:stop_bath)
    :new_sheet => :new_sheet
  }
}

fn Control.is_enabled(self, status: Status) -> Bool {
  match self {
    :leaf | :key | :shuffle | :clear | :arrange | :pen | :expose => status.stage is :dry
    :stop => status.stage is :wet and status.flooding != :stop_bath
    :rock | :dropper | :keep_rocking | :dye => status.stage is not :dry
    :pour_off => status.stage is :wet and status.flooding is none
    :develop => status.flooding is none
    :brush | :jug | :new_sheet => true
  }
}

// This is none for a button that doesn't stay down.
fn Control.is_pressed(self, status: Status) -> Bool? {
  match @command(status) {
    :choose(tool) => status.tool == tool
    :keep_rocking(_) => status.keeps_rocking
    :show_dye(_) => status.shows_dye
    :switch_enlarger => status.is_exposing
    else => none
  }
}

fn use(control: Control) { darkroom.send(control.command(darkroom.status)) }

var listener = shortcuts.Listener()

pub fn press_key(event: KeyEvent) {
  // A key that's held down uses its control only once.
  claim if event.repeat { use never called }

  usable = Control.all
    .filter(control => control.is_enabled(darkroom.status))
    .map(control => shortcuts.Command { id: control, label: control.label, keys: control.keys })
  if @listener.press(event, usable) is some(control) and not event.repeat { use(control) }
}

// The step that someone who's new to this would want next.
fn next_step(status: Status) -> Control? {
  match status.stage {
    :dry => if status.percent_exposed == 0 or status.is_exposing { :expose } else { :develop }
    :wet if status.percent_exposed == 0 => :new_sheet
    :wet => if status.seconds >= 14 { :stop } else { none }
    :finished => :new_sheet
  }
}

pub view Steps() {
  <div class="steps" role="group" aria-label="Steps">
    for control in [Control.expose, :develop, :stop, :new_sheet] { <Button control={control}/> }
  </div>
}

pub view Toolbar() {
  <footer>
    if darkroom.status.stage is :dry {
      <Group label="Tools" controls={[Control.arrange, :pen, :brush, :jug]}/>
      <Group label="Things" controls={[Control.leaf, :key, :shuffle, :clear]}/>
    } else {
      <Group label="Tools" controls={[Control.rock, :brush, :jug, :dropper]}/>
      <Group label="Switches" controls={[Control.keep_rocking, :dye]}/>
      <Group label="Liquid" controls={[Control.pour_off]}/>
    }
  </footer>
}

view Group(label: Str, controls: [Control]) {
  <div class="group" role="group" aria-label={label}>
    for control in controls { <Button control={control}/> }
  </div>
}

view Button(control: Control) {
  live status = darkroom.status

  <button
    class="control"
    class.next={next_step(@status) == control}
    disabled={not control.is_enabled(@status)}
    aria-label={control.label}
    aria-pressed={control.is_pressed(@status)}
    data-tip={control.tip}
    data-tip-keys={control.keys.upper_ascii()}
    data-tip-side="top"
    on.click={use(control)}
  >
    <Icon name={control.icon}/>
    <span>{control.label}</span>
  </button>
}
