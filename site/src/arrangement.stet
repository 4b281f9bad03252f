// Laying things out on the paper, and moving them about.
import math { tau }
import random
import shading { Vec2, direction, vec2 }
import ./layout { box_distance, paper_corner, paper_size, tray_center }
import ./things { Kind, Thing }

const most_things = 24

// How far outside its outline a thing can be picked up, in cells.
const reach: F32 = 3

const leaves: [Kind; _] = [:maple, :ginkgo, :oak, :beech, :fern]
const keys: [Kind; _] = [:old_key, :door_key]

// Later things lie on top. If `grip` is set, the last one is held at that offset from its center.
pub type Arrangement {
  pub readonly things: List<Thing> = [],
  pub readonly grip: Vec2? = none,
  dice: random.Rng,
}

// The first still life was laid out by hand. The seed decides the ones that follow.
pub fn Arrangement.new(seed: Int) -> Arrangement {
  things: List<Thing> = [
    placed(:fern, vec2(138, 108), -0.95, 0.13),
    placed(:maple, vec2(72, 72), -2.0, -0.08),
    placed(:beech, vec2(222, 148), -1.2, 0.1),
    placed(:ginkgo, vec2(226, 62), -0.7, -0.12),
    placed(:old_key, vec2(160, 166), -0.25, 0),
    placed(:door_key, vec2(56, 158), 1.1, 0),
  ]

  Arrangement { things, dice: random.new(seed) }
}

fn placed(kind: Kind, at: Vec2, angle: F32, bend: F32) -> Thing {
  Thing { kind, at, heading: direction(angle), radius: kind.radius, bend }
}

pub fn Arrangement.clear(edit self) {
  @things.clear()
  @grip = none
}

// Starts again with a new still life. The largest things go first, while there's room.
pub fn Arrangement.shuffle(edit self) {
  @clear()
  var kinds: List<Kind> = [:fern, :maple, :old_key, :oak, :beech, :ginkgo, :door_key]
  left_out = leaves[@dice.below(leaves.size)]
  kinds.retain(kind => kind != left_out)
  for kind in kinds { @add(kind) }
}

pub fn Arrangement.is_full(self) -> Bool { @things.size >= most_things }

pub fn Arrangement.add_leaf(edit self) { @add_one_of(leaves) }
pub fn Arrangement.add_key(edit self) { @add_one_of(keys) }

fn Arrangement.add_one_of(edit self, kinds: [Kind]) {
  // Nothing makes way for a new thing, and the paper holds 24.
  claim if old @things.size >= 24 {
    identical(self, old self)
  } else {
    @things.size == old @things.size + 1 and identical(@things[..@things.size - 1], old @things[..])
  }

  if not @is_full() { @add(kinds[@dice.below(kinds.size)]) }
}

// Tries many places, and takes the roomiest.
fn Arrangement.add(edit self, kind: Kind) {
  var best = @toss(kind)
  for _ in 0..120 {
    other = @toss(kind)
    if @room_for(other) > @room_for(best) { best = other }
  }

  @things.push(best)
  @grip = none
}

fn Arrangement.toss(edit self, kind: Kind) -> Thing {
  Thing {
    kind,
    at: paper_corner + paper_size * vec2(@roll(), @roll()),
    heading: direction(@roll() * tau),
    radius: kind.radius * (0.95 + @roll() * 0.15),
    bend: if kind.is_key() { 0 } else { (@roll() - 0.5) * 0.3 },
  }
}

fn Arrangement.roll(edit self) -> F32 { F32(@dice.float()) }

// The least gap between a thing and the others or the paper's edge, in cells. Each thing counts as
// three circles in a row.
fn Arrangement.room_for(self, thing: Thing) -> F32 {
  var room: F32 = 99
  for center in circles(thing) {
    from_edge = -box_distance(center - tray_center, paper_size, 0) - girth(thing) - 8
    room = min(room, from_edge * 2)
    for other in @things {
      for other_center in circles(other) {
        room = min(room, (center - other_center).length() - girth(thing) - girth(other))
      }
    }
  }

  room
}

fn girth(thing: Thing) -> F32 { thing.radius * thing.kind.girth }

fn circles(thing: Thing) -> [Vec2; 3] {
  half = thing.heading * (thing.radius - girth(thing))
  [thing.at - half, thing.at, thing.at + half]
}

// ## By hand

// Takes hold of the highest thing at this place, if there is one, and brings it to the top.
pub fn Arrangement.pick_up(edit self, place: Vec2) {
  found = @things.find_last_where(thing => thing.figure(place).distance < reach) else return
  thing = @things.remove(found)
  @grip = place - thing.at
  @things.push(thing)
}

// A thing swings to trail behind the point that it's pulled by, as it would on a real table.
pub fn Arrangement.drag_to(edit self, place: Vec2) {
  grip = @grip else return
  edit thing = @things[@things.size - 1]
  pull = place - (thing.at + grip)
  swing = direction(
    (grip.cross(pull) / (grip.length_squared() + thing.radius.powi(2) * 0.6)).clamp(-0.5, 0.5)
  )
  thing.heading = thing.heading.rotate(swing).normalize_or_zero()
  thing.at = place - grip.rotate(swing)
  @grip = grip.rotate(swing)
}

// A thing that's let go off the paper is put away.
pub fn Arrangement.put_down(edit self) {
  if @grip.take() is none { return }
  if box_distance(@things[@things.size - 1].at - tray_center, paper_size, 0) > 12 {
    _ = @things.pop()
  }
}
