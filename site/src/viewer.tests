test "the spot can be brought into view from any zoom, and a tap on its mark finds it" (
  spot: Spot,
  scale: u8,
  x: u8,
  y: u8,
) {
  var zoom = Zoom.new(1.0 + F64(scale) / 255.0 * 7.0, F64(x) / 255.0, F64(y) / 255.0)
  before = zoom.scale
  bring_into_view(edit zoom, spot)
  (left, top) = mark_of(spot, zoom)
  expect 0.0 < left < 100.0 and 0.0 < top < 100.0 and zoom.scale == before
  expect spot_under(Motion { x: left * 2.4, y: top * 1.76 }, zoom) == spot
}
