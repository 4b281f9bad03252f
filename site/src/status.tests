import ./world { Command }

// A sheet that had this many steps of light, and has just been flooded.
fn flooded_after(steps: Int) -> Status {
  var world = World(1)
  world.obey(:switch_enlarger)
  for _ in 0..steps { world.step() }
  world.obey(:switch_enlarger)
  world.obey(:flood(:developer))
  world.step()
  Status.of_world(world)
}

test "only paper that had no light at all is said to have had none" {
  set_time_limit(2m)
  expect flooded_after(0).advice().starts_with("No light reached this paper")
  expect flooded_after(1).advice().starts_with("The developer is soaking in.")
}

test "while stop bath spreads, the advice says that the rest of the paper goes on darkening" {
  set_time_limit(10m)
  var world = World(1)
  for (command, steps) in [(Command.switch_enlarger, 120), (:flood(:developer), 300)] {
    world.obey(command)
    for _ in 0..steps { world.step() }
  }

  expect not Status.of_world(world).advice().contains("darkening")
  world.obey(:flood(:stop_bath))
  for _ in 0..60 { world.step() }
  for shows_dye in [false, true] {
    expect Status { ..Status.of_world(world), shows_dye }.advice()
      == "Wherever the stop bath reaches, the picture is frozen. The rest goes on darkening."
  }
}

test "only the stop bath's, the dye's and the dropper's advice come before a drained tray's" {
  (percent_exposed, seconds) = (each(0, 100), each(0, 20))
  drained = Status { stage: :wet, tool: :rock, treatment: :drained, percent_exposed, seconds }
  for tool in [Tool.rock, :brush, :jug] {
    expect Status { ..drained, tool }.advice()
      == "Only the film is left on the paper, and rocking can't refresh it."
  }

  expect Status { ..drained, flooding: :stop_bath }.advice().starts_with("Wherever the stop bath")
  expect Status { ..drained, shows_dye: true }.advice().starts_with("This is the liquid")
  expect Status { ..drained, tool: :dropper }.advice().starts_with("Each drop of stop bath")
  expect Status { ..drained, stage: :finished }.advice().starts_with("The stop bath has reached")
}
