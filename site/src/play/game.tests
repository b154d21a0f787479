test "a second is sixty ticks, however it's cut into frames" {
  var game = Game(Farm())
  frames = each(1, 7, 60, 144)
  for _ in 0..frames { game.advance(1.0 / F64(frames), false) }
  expect game.world.farm.ticks == 60
}
