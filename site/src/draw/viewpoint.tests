test "zooming keeps the same point under the pointer, and the hill can't be dragged out of sight" {
  var viewpoint = Viewpoint()
  pointer: Vec2 = vec2(0.3, 0.6)
  before = viewpoint.point_under(1.6, pointer)
  viewpoint.move(1.6, pointer, pointer, 2)
  expect (viewpoint.point_under(1.6, pointer) - before).length() < 0.001
  expect viewpoint.camera(1.6).size == vec2(56, 35)

  viewpoint.move(1.6, pointer, vec2(50, 50), 1)
  expect viewpoint.center == vec2(10, -10)
}
