import ../rules/weather

// The strongest color along a line across the hill, at this time in the game.
fn strongest(seconds: Size) -> Rgba {
  light = Light(1, 0.1, weather.at(seconds * weather.ticks_per_second))
  seen = List.filled_by(1000, step => color(light, vec2(F32(step) / 10, 11.5)))
  seen.max_by(one => one.g) else transparent
}

test "the air is clear by day, has fireflies by night, and has rain in a storm" {
  expect strongest(10) == transparent
  expect strongest(180).g > 0.3 and strongest(180).a == 0
  expect strongest(270).a > 0.2
}
