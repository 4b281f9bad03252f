fn only(kind: Kind) -> Arrangement {
  Arrangement { things: [placed(kind, tray_center, 0, 0)], dice: random.new(1) }
}

test "a shuffle lays six things on the paper, both keys among them" (seed: u16) {
  var arrangement = Arrangement(seed)
  arrangement.shuffle()
  expect arrangement.things.size == 6
  expect arrangement.things.count(thing => thing.kind.is_key()) == 2
  expect arrangement.things.all(thing => box_distance(thing.at - tray_center, paper_size, 0) < 0)
}

test "a full sheet takes no more things, and loses none" {
  var arrangement = Arrangement(1)
  for _ in 0..18 { arrangement.add_leaf() }
  before = arrangement.things
  arrangement.add_key()
  arrangement.add_leaf()
  expect before.size == 24 and arrangement.things == before and before[0].kind is :fern
}

test "a thing is picked up by its body, and not by the paper around it" {
  var arrangement = only(:old_key)
  arrangement.pick_up(tray_center + vec2(0, -12))
  expect arrangement.grip is none
  arrangement.pick_up(tray_center)
  expect arrangement.grip is not none
}

test "a leaf that's pulled by its tip swings around to follow" {
  var arrangement = only(:beech)
  tip = tray_center + vec2(25, 0)
  arrangement.pick_up(tip)
  for k in 1..=80 { arrangement.drag_to(tip + vec2(0, F32(k))) }
  expect arrangement.things[0].heading.y > 0.9
}

test "a thing that's dropped off the paper is put away" {
  var arrangement = only(:beech)
  for place in [vec2(50, 50), vec2(-20, 50)] {
    expect arrangement.things.size == 1
    arrangement.pick_up(arrangement.things[0].at)
    arrangement.drag_to(place)
    arrangement.put_down()
  }

  expect arrangement.things.is_empty()
}

test "keys stop all light, leaves stop most, and neither reaches past its radius" {
  for kind in Kind.all {
    thing = placed(kind, Vec2.zero(), 0, 0.15)
    through = thing.transmission(vec2(0, 0.3))
    expect if kind.is_key() { through == 0 } else { 0 < through < 0.4 }
    for k in 0..100 {
      expect thing.figure(direction(F32(k)) * kind.radius * 1.15).distance > 0.2
    }
  }
}
