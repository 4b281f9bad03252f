// What the page says about the world. It's plain data, so the page is only redrawn when it changes.
import ./hand { Tool }
import ./world { Stage, World }

pub data Status {
  stage: Stage = :dry,
  tool: Tool = :arrange,
  keeps_rocking: Bool = false,
  is_exposing: Bool = false,
  percent_exposed: Int = 0,
  is_flooding: Bool = false,
}

pub fn Status.of_world(world: World) -> Status {
  Status {
    stage: world.stage,
    tool: world.hand.tool,
    keeps_rocking: world.keeps_rocking,
    is_exposing: world.enlarger.is_on(),
    percent_exposed: world.enlarger.percent(),
    is_flooding: world.flood is not none,
  }
}
