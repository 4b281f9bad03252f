// What the page says about the world. It's plain data, so the page is only redrawn when it changes.
import ./cell { Chemical }
import ./hand { Tool }
import ./handling { Treatment }
import ./tally { Tally }
import ./world { Stage, World }

pub data Status {
  stage: Stage = :dry,
  tool: Tool = :arrange,
  keeps_rocking: Bool = false,
  shows_dye: Bool = false,
  is_exposing: Bool = false,
  percent_exposed: Int = 0,
  flooding: Chemical? = none,
  treatment: Treatment = :still,
  seconds: Int = 0,
  tally: Tally = Tally {},
}

pub fn Status.of_world(world: World) -> Status {
  Status {
    stage: world.stage,
    tool: world.hand.tool,
    keeps_rocking: world.keeps_rocking,
    shows_dye: world.shows_dye,
    is_exposing: world.enlarger.is_on(),
    percent_exposed: world.enlarger.percent(),
    flooding: world.flood?.chemical,
    treatment: world.treatment(),
    seconds: world.handling.seconds(),
    tally: world.tally,
  }
}

// A sentence or two on what's happening, or on what to do next.
pub fn Status.advice(self) -> Str {
  match @stage {
    :dry if @is_exposing => "The enlarger is on. Anything that moves now will leave a ghost."
    :dry if @percent_exposed == 0 =>
      "Arrange leaves and keys on the paper, or draw a shape. Then expose it."
    :dry => "The picture is there, but hidden. Flood it with developer, or paint some on."
    :finished => "The stop bath has reached everywhere, and nothing can change this print now."
    :wet if @flooding == :stop_bath =>
      "Wherever the stop bath reaches, the picture is frozen. The rest goes on darkening."
    :wet if @shows_dye =>
      "This is the liquid that touches the paper: teal is fresh, and pink is spent."
    :wet if @tool is :dropper => "Each drop of stop bath freezes a patch, while the rest goes on."
    :wet if @percent_exposed == 0 and @treatment is not :drained =>
      "No light reached this paper, so it will stay white. Try a new sheet."
    :wet if @treatment is :still and @seconds < 6 =>
      "The developer is soaking in. Press each side in turn to rock the tray, or leave it be."
    :wet => lesson(@treatment)
  }
}

table lesson(treatment: Treatment) -> Str {
  :still   => "Left still, dark areas starve. Their edges borrow from the pale areas, and halos grow."
  :rocked  => "Rocking sweeps spent developer away, so every part darkens evenly."
  :brushed => "Each bristle scrubs in fresh developer, and leaves a streak."
  :drained => "Only the film is left on the paper, and rocking can't refresh it."
}
