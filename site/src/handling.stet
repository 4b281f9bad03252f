// A record of how a print has been treated in the developer.
import ./basin { steps_per_second }

pub table Treatment | label: Str {
  still             | "Still"
  rocked            | "Rocked"
  brushed           | "Brushed"
}

// The steps that were spent on each treatment.
pub type Handling { steps: [Int; 3] = [0; 3] }

pub fn Handling.new() -> Handling { Handling {} }

pub fn Handling.add_step(edit self, treatment: Treatment) { @steps[Int(treatment)] += 1 }

pub fn Handling.seconds(self) -> Int { @steps.sum() / steps_per_second }

// Such as "Rocked 12 s · Still 3 s". The longest comes first, and any under a second is left out.
pub fn Handling.summary(self) -> Text {
  parts = Treatment.all
    .filter(treatment => @steps[Int(treatment)] >= steps_per_second)
    .sorted_by(treatment => -@steps[Int(treatment)])
    .map(treatment => "{treatment.label} {@steps[Int(treatment)] / steps_per_second} s")
  if parts.is_empty() { "Hardly developed" } else { parts.join(" · ") }
}

expect Handling { steps: [200, 730, 59] }.summary() == "Rocked 12 s · Still 3 s"
expect Handling { steps: [200, 730, 59] }.seconds() == 16
expect Handling().summary() == "Hardly developed"
