// A record of how a print has been treated in the developer.
import shading { Vec2 }
import ./basin { steps_per_second }
import ./brush { Brush }

pub table Treatment | label: Str {
  still             | "Still"
  rocked            | "Rocked"
  brushed           | "Brushed"
  drained           | "Drained"
}

// How far the tray has lately swung, and the brush has swept over the paper. Both fade with time.
// A treatment goes by these, since a hand that's down but doesn't move stirs nothing.
pub data Motion { swing: F32 = 0, sweep: F32 = 0 }

pub spec fn Motion.is_calm(self) -> Bool { identical(self, Motion {}) }

pub fn Motion.follow(edit self, change_of_tilt: Vec2, brush: Brush) {
  claim if old @is_calm() and change_of_tilt == Vec2.zero() and brush.velocity == Vec2.zero() {
    @is_calm()
  }

  // The liquid sloshes for a second or two after the tray has been tipped.
  @swing = @swing * 0.985 + change_of_tilt.length()
  @sweep = @sweep * 0.9 + if brush.reaches_paper() { brush.velocity.length() } else { 0 }
}

pub fn Motion.treatment(self) -> Treatment {
  if @sweep > 1 { :brushed } else if @swing > 0.2 { :rocked } else { :still }
}

// The steps that were spent on each treatment.
pub type Handling { steps: [Int; 4] = [0; 4] }

pub fn Handling.new() -> Handling { Handling {} }

pub fn Handling.add_step(edit self, treatment: Treatment) { @steps[Int(treatment)] += 1 }

pub fn Handling.seconds(self) -> Int { @steps.sum() / steps_per_second }

// Such as "Rocked 12 s · Still 3 s". The longest comes first, a tie goes by the table's order, and
// any under a second is left out.
pub fn Handling.summary(self) -> Text {
  parts = Treatment.all
    .filter(treatment => @steps[Int(treatment)] >= steps_per_second)
    .sorted_by(treatment => -@steps[Int(treatment)])
    .map(treatment => "{treatment.label} {@steps[Int(treatment)] / steps_per_second} s")
  if parts.is_empty() { "Hardly developed" } else { parts.join(" · ") }
}

expect Handling { steps: [200, 730, 59, 0] }.summary() == "Rocked 12 s · Still 3 s"
expect Handling { steps: [200, 730, 59, 0] }.seconds() == 16
expect Handling { steps: [200, 0, 0, 730] }.summary() == "Drained 12 s · Still 3 s"
expect Handling { steps: [200, 0, 0, 730] }.seconds() == 15
expect Handling { steps: [200, 0, 0, 59] }.summary() == "Still 3 s"
expect Handling { steps: [60; 4] }.summary() == "Still 1 s · Rocked 1 s · Brushed 1 s · Drained 1 s"
expect Handling().summary() == "Hardly developed"
