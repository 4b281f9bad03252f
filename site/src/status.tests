// A sheet that had this many steps of light, and has just been flooded.
fn flooded_after(steps: Int) -> Status {
  var world = World(1)
  world.obey(:switch_enlarger)
  for _ in 0..steps { world.step() }
  world.obey(:switch_enlarger)
  world.obey(:flood(:developer))
  world.step()
  Status.of_world(world)
}

test "only paper that had no light at all is said to have had none" {
  set_time_limit(2m)
  expect flooded_after(0).advice().starts_with("No light reached this paper")
  expect flooded_after(1).advice().starts_with("The developer is soaking in.")
}
