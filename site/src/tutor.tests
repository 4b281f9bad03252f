fn commands(seconds: Int, stage: Stage) -> List<Command> {
  var tutor = Tutor(), given = List<Command>()
  for _ in 0..seconds * steps_per_second {
    if tutor.step(stage) is some(command) { given.push(command) }
  }

  given
}

test "the tutor doesn't take a sheet away until it's finished" {
  given = commands(600, :wet)
  expect given[..3] == [:new_sheet, :switch_enlarger, :flood(:developer)]
  expect given.last() == Command.flood(:stop_bath) and given.count(each => each is :new_sheet) == 1
}

test "the course goes round again, and each sheet is exposed before it's stopped" {
  given = commands(400, :finished)
  steps = given.filter(each => each is :switch_enlarger | :flood(:stop_bath))
  expect steps.size > 2 * 12
  expect every k, step in steps { (step is :switch_enlarger) == (k % 2 == 0) }
}

test "the tutor's hand stays in the tray, and comes up after each stroke" {
  var is_down = false
  for command in commands(200, :finished) {
    if command is :press(at) | :move(at) { expect 0 < at.x < 288 and 0 < at.y < 216 }
    expect is_down == (command is :move(_) | :release)
    is_down = command is :press(_) | :move(_)
  }
}
