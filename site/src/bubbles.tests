import ./brush { Brush }
import ./tray { Stream }

test "a bubble drifts away from the jug, and one on dry paper bursts" {
  var basin = Basin(layout.columns, layout.rows), bubbles = none_yet()
  basin.pour(Stream { chemical: :developer, x: 100, y: 100, radius: 30, amount: 400_000 })
  churn(edit bubbles, vec2(115, 100), 0)
  churn(edit bubbles, vec2(250, 100), 1)
  start = bubbles.items()[0].at
  for _ in 0..4 {
    basin.step(Vec2.zero(), Brush {})
    drift(edit bubbles, basin)
  }

  expect bubbles.items()[0].life > 0 and bubbles.items()[0].at.x > start.x + 0.3
  expect bubbles.items()[1].life == 0
}
