// An unseen tutor, who works through the lessons again and again until the person takes over.
import ./basin { steps_per_second }
import ./lessons { Cue }
import ./world { Command, Stage }

// `steps` is how long the cue at `position` has been going.
pub type Tutor { cues: List<Cue>, position: Size = 0, steps: Int = 0 } where position < cues.size

pub fn Tutor.new() -> Tutor { Tutor { cues: lessons.course() } }

// What the tutor does in this step, if anything.
pub fn Tutor.step(edit self, stage: Stage) -> Command? {
  seconds = F32(@steps) / steps_per_second
  (command, is_done) = perform(@cues[@position], seconds, stage)
  @steps = if is_done { 0 } else { @steps + 1 }
  if is_done { @position = (@position + 1) % @cues.size }
  command
}

// Also says whether the cue is over.
fn perform(cue: Cue, seconds: F32, stage: Stage) -> (Command?, Bool) {
  match cue {
    :say(command) => (command, true)
    :wait(length) => (none, seconds >= length)
    :trace(path, _) if seconds == 0 => (Command.press(path.at(0)), false)
    :trace(path, length) if seconds <= length => (Command.move(path.at(seconds / length)), false)
    :trace(_, _) => (Command.release, true)
    :wait_until_finished => (none, stage is :finished)
  }
}
