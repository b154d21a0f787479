import json
import test_tabs { becomes_true, css, open_tab, wait }
import ./browsing {
  color, colors_along, drag, figures_in_books, use, is_brown, is_golden, is_green, is_red,
  is_watery, lesson_shown, look, open_game, open_game_at, open_saved_game, reload_game, start_over,
}
import ./rules/farm { Farm }

with test_tabs

test "a browser with no GPU is told what it needs" {
  expect open_tab("/").is_visible("This page needs WebGPU.")
}

test "the first screen has a sky, a lake, and a stream that runs down a green hill from a village" {
  set_time_limit(20m)
  tab = open_game()
  wait(5s)
  look(tab)
  expect color(tab, 560, 60).b > 200
  expect color(tab, 20, 500).r < 110 < color(tab, 20, 500).b
  expect is_green(color(tab, 250, 350))
  expect is_watery(color(tab, 440, 300))

  (roof, treetop, rock) = (color(tab, 360, 163), color(tab, 432, 135), color(tab, 418, 164))
  expect is_brown(roof) and is_green(treetop) and (rock.r - rock.g).abs() < 12
}

test "the hoe leaves bare earth, which turns to water where the stream reaches it" {
  set_time_limit(20m)
  tab = open_game()
  drag(tab, (380, 310), (500, 310))
  drag(tab, (220, 360), (250, 380))
  use(tab, "Deep notch", 450, 310)
  wait(12s)
  look(tab)
  expect is_watery(color(tab, 380, 310))
  expect is_brown(color(tab, 224, 348))

  (gate, badge) = (color(tab, 460, 321), color(tab, 240, 352))
  expect gate.r > gate.b and badge.b > badge.r > badge.g

  // The hoe lights up the tier that it's over.
  unlit = color(tab, 540, 430)
  tab.click("Hoe")
  tab.point_at(css("canvas"), 560, 430)
  look(tab)
  expect color(tab, 540, 430).r > unlit.r + 12
}

test "a field goes from water to green to gold, and is bare again once it's reaped" {
  set_time_limit(20m)
  tab = open_game()
  drag(tab, (420, 303), (450, 303))
  use(tab, "Shallow notch", 450, 303)
  wait(6s)
  use(tab, "Plant", 415, 303)
  wait(10s)
  look(tab)
  seedlings = colors_along(tab, 408, 303, 10) + colors_along(tab, 408, 305, 10)
  expect seedlings.any(is_green) and seedlings.any(is_watery)

  wait(15s)
  use(tab, "Deep notch", 450, 303)
  wait(30s)
  look(tab)
  expect is_green(color(tab, 415, 305)) and is_watery(color(tab, 468, 300))

  wait(14s)
  use(tab, "Drain notch", 450, 303)
  wait(34s)
  look(tab)
  expect is_golden(color(tab, 415, 305))

  use(tab, "Reap", 415, 303)
  look(tab)
  expect not is_golden(color(tab, 415, 305))

  // One tap planted about thirty cells, and each gives nearly 720 grams.
  expect tab.texts(css(".tally li"))[2] == "21 kg of rice"
}

test "README.md's six steps bring in a first harvest within two minutes" {
  set_time_limit(20m)
  tab = open_game()
  drag(tab, (420, 303), (450, 303))
  expect tab.is_visible("1 field")
  use(tab, "Shallow notch", 435, 303)
  expect becomes_true(10s, () => tab.is_visible("It's ready to plant."))
  tab.click("Plant")
  drag(tab, (400, 303), (470, 303))

  expect becomes_true(30s, () => lesson_shown(tab).starts_with("Growing rice wants more water."))
  use(tab, "Deep notch", 435, 303)
  expect becomes_true(45s, () => lesson_shown(tab).starts_with("Rice ripens on drained ground."))
  use(tab, "Drain notch", 435, 303)
  expect becomes_true(33s, () => tab.is_visible("It's ready to reap."))
  use(tab, "Reap", 435, 303)

  // The field has 55 plants, and each gives nearly 720 grams.
  expect tab.texts(css(".tally li"))[1..] == ["1 field", "38 kg of rice"]
}

test "a villager waits by the door, and goes off to carve when asked" {
  set_time_limit(20m)
  tab = open_game()
  look(tab)
  (shirt, sail, egret) = (color(tab, 370, 178), color(tab, 810, 432), color(tab, 580, 518))
  expect is_red(shirt) and is_red(sail) and egret.r > 230 and egret.b > 220

  tab.click("Villagers help")
  tab.click("Fast")
  wait(4s)
  look(tab)
  expect not is_red(color(tab, 370, 178)) and is_watery(color(tab, 400, 212))
}

test "the panels follow a first field, and the accounts balance" {
  set_time_limit(20m)
  tab = open_game()
  expect tab.texts(css(".tally li")) == ["Day 1", "0 fields", "0 kg of rice"]
  expect tab.has_text(css(".summary p"), "Drag the hoe")

  drag(tab, (420, 303), (450, 303))
  expect tab.texts(css(".tally li"))[1] == "1 field" and tab.is_visible("It needs a notch.")
  use(tab, "Shallow notch", 450, 303)
  wait(15s)
  expect tab.is_visible("Choose Plant, and drag over the water.")

  // The spring stands nearly 4 cm over a sill of 4.
  expect tab.texts(css(".field p")) == ["7.7 cm deep, wants 2 to 10", "It's ready to plant."]

  tab.click("Pause")
  tab.click(css(".books summary"))
  wait(1s)
  [spring, rain, on_hill, soaked, dried, ran_off, 0, dug, heap, 0, 0, 0] =
    figures_in_books(tab) else panic("something is unaccounted for")
  expect spring == on_hill + soaked + dried + ran_off and rain == 0 and soaked > dried > 0
  expect 15 * 1_440_000 < spring < 17 * 1_440_000 and dug == heap > 0
}

test "the accounts balance in a storm, with rain and silt on their own lines" {
  set_time_limit(20m)
  tab = open_game_at(265)
  wait(3s)
  tab.click(css(".books summary"))
  expect tab.texts(css(".books dt")) == [
    "From the spring",
    "From rain",
    "On the hill",
    "Soaked away",
    "Dried by the sun",
    "Run off to the lake",
    "Unaccounted for",
    "Gone from the ground",
    "On the heap",
    "Loose as silt",
    "Washed into the lake",
    "Unaccounted for",
  ]

  [spring, rain, on_hill, soaked, 0, ran_off, 0, worn, 0, silt, washed, 0] =
    figures_in_books(tab) else panic("something is unaccounted for")
  expect spring + rain == on_hill + soaked + ran_off and worn == silt + washed
  expect 2 * 1_440_000 < spring <= 3 * 1_440_000 < rain and silt > 0 and washed > 0
}

test "keys choose tools, a tool that can't work says why, and there's help" {
  set_time_limit(20m)
  tab = open_game()
  tab.press("5")
  expect tab.attribute("Plant", "aria-pressed") == "true"
  drag(tab, (250, 350), (260, 350))
  expect tab.has_text(css(".toast"), "That isn't a field.")

  tab.click("How to play")
  expect tab.is_visible("How to farm the hill")
  expect tab.has_text(css(".help"), "Rain alone wears banks down")
  tab.click("Back to the hill")
  expect not tab.is_visible("How to farm the hill")
}

test "two fingers zoom without digging, and one finger digs" {
  set_time_limit(20m)
  tab = open_game(has_touch_screen: true)
  tab.finger_down(css("canvas"), 300, 350)
  tab.finger_down(css("canvas"), 400, 350, finger: 2)
  tab.finger_move(css("canvas"), 500, 350, finger: 2)
  tab.finger_up(finger: 2)
  tab.finger_up()
  look(tab)
  expect tab.is_visible("0 fields") and is_green(color(tab, 20, 500))

  tab.finger_down(css("canvas"), 300, 350)
  tab.finger_up()
  wait(300ms)
  expect tab.is_visible("1 field")
}

test "the hill outlasts a lost GPU and a reload, until the player starts over" {
  set_time_limit(20m)
  tab = open_game()
  drag(tab, (220, 360), (250, 380))
  tab.lose_gpu()
  wait(11s)
  look(tab)
  expect is_brown(color(tab, 224, 348))

  reload_game(tab)
  expect tab.is_visible("1 field")

  start_over(tab)
  expect tab.is_visible("0 fields")
}

test "the rice and the harvest outlast a reload" {
  set_time_limit(20m)
  bare = json.encode(Farm().snapshot())
  tab = open_saved_game(bare.replace(`"harvested_grams":0`, `"harvested_grams":21999`))
  wait(200ms)
  drag(tab, (420, 303), (450, 303))
  use(tab, "Shallow notch", 450, 303)
  wait(6s)
  use(tab, "Plant", 415, 303)
  wait(4s)

  reload_game(tab)
  tab.point_at(css("canvas"), 415, 303)
  wait(200ms)
  expect tab.texts(css(".tally li")) == ["Day 1", "1 field", "21 kg of rice"]

  // It has had about four and a half of its ninety seconds before the reload, and half of one
  // since.
  expect tab.has_text(css(".field h2"), "Rice, 6% grown")
}

test "a save whose books don't balance gives a bare hill" {
  set_time_limit(20m)
  second_day = json.encode(Farm(start_second: 200).snapshot())
  tab = open_saved_game(second_day.replace(`"heap":0`, `"heap":1`))
  wait(300ms)
  expect tab.texts(css(".tally li")) == ["Day 1", "0 fields", "0 kg of rice"]
}

test "a storm muddies the stream and leaves a rainbow, and the night has lamps and fireflies" {
  set_time_limit(20m)
  tab = open_game_at(262)
  wait(10s)
  look(tab)
  stream = color(tab, 440, 300)
  expect color(tab, 560, 60).b < 150 and stream.r > stream.b and not is_green(stream)
  expect tab.has_text(css(".summary p"), "Storm!") and tab.is_visible("Day 2")

  wait(20s)
  look(tab)
  expect colors_along(tab, 625, 135, 30).any(seen => seen.g > seen.r + 15 and seen.g > seen.b)
  tab.close()

  night = open_game_at(180)
  look(night)
  expect color(night, 250, 350).g < 110 and color(night, 353, 173).r > 220
  expect colors_along(night, 380, 329, 9).any(firefly => firefly.g > 170)
}
