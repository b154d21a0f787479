fn plain() -> Land { Land(List<Size>.filled(cell_count, 100)) }

test "only earth that has been dug can be used for filling" {
  var land = plain()
  land.grade(1, 150)
  expect land.ground[1] == 100

  land.grade(0, 70)
  expect land.heap == 30
  land.grade(1, 150)
  expect land.ground[..3] == [70, 130, 100] and land.heap == 0
}

test "a bank lets over only the water that stands above it, with its share of the silt" {
  var land = plain()
  land.add_water(0, 40, :spring)
  land.scour(0, 30)
  expect land.spill(0, 1, 999) == 10
  expect land.water[..2] == [30, 10] and land.silt[..2] == [23, 7]
  expect land.spill(0, 1, 999) == 0
}

test "a save reads back, unless its accounts don't balance" {
  saved = json.encode(plain())
  expect json.try_decode<Land>(saved) == plain()
  name = each("heap", "soaked")
  expect json.try_decode<Land>(saved.replace("\"{name}\":0", "\"{name}\":1")) is none
}

test "each gain and loss is entered under its own name" {
  var land = plain()
  land.add_water(0, 40, :spring)
  land.add_water(0, 9, :rain)
  land.lose_water(0, 5, :soaking)
  land.lose_water(0, 3, :drying)
  land.lose_water(1, 3, :drying)
  land.scour(0, 8)
  land.settle(0, 2)
  land.run_off(0)
  expect (land.from_spring, land.from_rain) == (40, 9)
  expect (land.soaked, land.dried, land.ran_off) == (5, 3, 41)
  expect (land.ground[0], land.washed_away) == (94, 6)
}
