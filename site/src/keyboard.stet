// The keyboard's way to do what a pointer does. The arrows move the hand, and Space holds it down.
import shading { Vec2, vec2 }
import ./darkroom
import ./layout { rim_width, stage_size, tray_center, tray_size }

// How many cells the hand moves at each press of an arrow.
const stride: F32 = 4

var at = tray_center

fn press_key(event: KeyEvent) {
  if event.alt or event.ctrl or event.meta { return }
  match event.key {
    "ArrowLeft" => nudge(vec2(-1, 0))
    "ArrowRight" => nudge(vec2(1, 0))
    "ArrowUp" => nudge(vec2(0, -1))
    "ArrowDown" => nudge(vec2(0, 1))
    " " => if not event.repeat { darkroom.press(:keyboard, @at) }
    else => return
  }

  event.prevent_default()
}

fn nudge(direction: Vec2) {
  @at = (@at + direction * stride).max(Vec2.zero() - rim_width).min(tray_size + rim_width)
  darkroom.move(:keyboard, @at)
}

// The gap in the controls where the tray is drawn. While it has the focus, it marks the hand.
pub view Stage() {
  corner = tray_center - stage_size / 2

  <div
    id="stage"
    tabindex="0"
    role="application"
    aria-label="The tray"
    aria-describedby="stage-keys"
    on.keydown={press_key(event)}
    on.keyup={if event.key == " " { darkroom.release(:keyboard) }}
    on.blur={darkroom.release(:keyboard)}
  >
    <svg viewBox="{corner.x} {corner.y} {stage_size.x} {stage_size.y}" aria-hidden="true">
      <circle cx={F64(@at.x)} cy={F64(@at.y)} r="4"/>
    </svg>
    <p id="stage-keys">"The arrows move your hand. Hold Space to use the tool."</p>
  </div>
}
