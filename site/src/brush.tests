test "a brush that's lifted and put down elsewhere doesn't smear what's between" {
  var brush = Brush {}
  for _ in 0..10 { brush.follow(vec2(50, 50), true, true) }
  for (x, is_down) in [(F32(60), false), (F32(200), true), (F32(200), true)] {
    brush.follow(vec2(x, 50), true, is_down)
    expect brush.at.x == x and brush.velocity == Vec2.zero()
  }
}

test "going to and fro turns the brush along the stroke, and doesn't spin it" {
  var brush = Brush {}
  for step in 0..200 {
    brush.follow(vec2(100 + sin(F32(step) * 0.1) * 50, 50), true, true)
    expect brush.heading.x > if step < 20 { 0.7 } else { 0.99 }
  }
}
