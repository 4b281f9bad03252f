// The lamp that exposes the paper, and its timer.
import ./basin { steps_per_second }

// This much light is just enough for open paper to turn black.
pub const full_steps = 2 * steps_per_second

// It's slow to work out what light does to the paper. So light is saved up in `unrecorded`, until
// something that's lying on the paper is about to move.
pub type Enlarger { timer: Size = 0, unrecorded: Int = 0, total: Size = 0 }

pub fn Enlarger.new() -> Enlarger { Enlarger {} }

pub fn Enlarger.is_on(self) -> Bool { @timer > 0 }

// It's off, and has no light saved up that could still reach the paper.
pub spec fn Enlarger.is_done(self) -> Bool { @timer == 0 and @unrecorded == 0 }

pub fn Enlarger.percent(self) -> Int {
  // The page's advice takes 0% to mean no light at all, and 100% is a whole exposure.
  claim (result == 0) == (@total == 0) and (result >= 100) == (@total >= full_steps)
  claim (result * full_steps - @total * 100).abs() < full_steps

  if @total == 0 { 0 } else { max(@total * 100 / full_steps, 1) }
}

// It goes off by itself when the paper has had a whole exposure, or a whole number of them.
pub fn Enlarger.switch_on(edit self) { @timer = full_steps - @total % full_steps }
pub fn Enlarger.switch_off(edit self) { @timer = 0 }

pub fn Enlarger.step(edit self) {
  if @timer == 0 { return }
  @timer -= 1
  @unrecorded += 1
  @total += 1
}

// The light since the last call, as a share of a full exposure.
pub fn Enlarger.take_light(edit self) -> F32 { F32(replace(edit @unrecorded, 0)) / full_steps }

test "an exposure that's interrupted goes on from where it was" {
  var enlarger = Enlarger()
  enlarger.switch_on()
  for _ in 0..30 { enlarger.step() }
  enlarger.switch_off()
  enlarger.step()
  expect enlarger.percent() == 25 and enlarger.take_light() == 0.25

  enlarger.switch_on()
  for _ in 0..500 { enlarger.step() }
  expect enlarger.percent() == 100 and enlarger.take_light() == 0.75 and not enlarger.is_on()
}
