// The person's hand: the tool that's in it, and where it is.
import shading { Vec2, sin, vec2 }
import ./layout { tray_center }

pub table Tool | needs_dry_paper: Bool {
  arrange      | true
  pen          | true
  rock         | false
  brush        | false
  jug          | false
  dropper      | false
}

pub data Hand { tool: Tool = :arrange, at: Vec2 = tray_center, is_down: Bool = false }

pub fn Hand.is_using(self, tool: Tool) -> Bool { @is_down and @tool == tool }
