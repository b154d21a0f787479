import shading { vec2 }
import test_tabs { BrowserTab, becomes_true, css, wait }
import ../browsing {
  click_hill, color, is_green, lesson_shown, look, open_game, open_paused, pixel_at, pixel_of,
  point_at_cell, reload_game, saved_farm, shows_flag, use,
}
import ../draw/marks
import ../draw/picture
import ../panels/toolbar { Choice }
import ../rules/farm { Farm }
import ../rules/helpers { flooded_field, plant, ripe_field, run, tap, terrace }
import ../rules/lattice

with test_tabs

test "someone with only a keyboard can carve a field and read its card" {
  set_time_limit(20m)
  tab = open_game()
  for key in ["tab", "up", "up", "space"] { tab.press(key) }
  wait(300ms)
  expect tab.is_visible("1 field") and tab.is_visible("It needs a notch.")
}

test "the keys do with each tool just what a mouse does" {
  set_time_limit(20m)
  (mouse, keys) = (open_game(browser: "mouse"), open_game(browser: "keys"))
  for tab in [mouse, keys] { tab.press("p") }
  keys.press("tab")

  // The keys' aim starts in the middle of the window, and an arrow moves it by 8 pixels. With Look,
  // an arrow moves the view that way instead, as a drag the other way does.
  var x = 448.0, y = 320.0
  keys.press("space")
  for turn, choice in Choice.all[..] + [Choice.hoe] {
    (arrow, across, down) = if turn % 3 == 2 { ("down", 0.0, 8.0) } else { ("left", -8.0, 0.0) }
    for tab in [mouse, keys] { tab.press(choice.shortcut) }
    mouse.point_at(css("canvas"), x, y)
    mouse.pointer_down()
    keys.key_down("space")
    for step in 1..=3 {
      moved = if choice is :look { -F64(step) } else { F64(step) }
      mouse.point_at(css("canvas"), x + across * moved, y + down * moved)
      keys.press(arrow)
    }

    mouse.pointer_up()
    keys.key_up("space")
    if choice is not :look { (x, y) = (x + across * 3.0, y + down * 3.0) }
  }

  wait(300ms)
  expect keys.texts(css(".field")) == mouse.texts(css(".field"))
  for tab in [mouse, keys] { tab.hide() }
  (by_mouse, by_keys) = (saved_farm(mouse), saved_farm(keys))
  expect by_mouse.plots.size > 1 and by_keys.plots.size == by_mouse.plots.size
  expect by_keys.works == by_mouse.works and by_keys.land.ground == by_mouse.land.ground
  expect by_keys.flags == by_mouse.flags
}

test "a first press of Space only shows the aim, and + zooms in on it" {
  set_time_limit(20m)
  tab = open_game()
  tab.press("tab")
  expect not tab.is_visible(css(".aim"))
  tab.press("space")
  wait(300ms)
  expect tab.is_visible(css(".aim")) and tab.is_visible("0 fields")

  for _ in 0..3 { tab.press("+") }
  look(tab)
  expect is_green(color(tab, 20, 500))
}

test "Stake sets a flag that shows under Look and at night, pulls it, and says where to tap" {
  set_time_limit(20m)
  var farm = Farm(start_second: 180)
  field = terrace(edit farm, 7)
  tab = open_paused(farm)
  expect not shows_flag(tab, farm, field)

  (x, y) = pixel_at(farm, lattice.center(field))
  use(tab, "Stake", x, y)
  expect shows_flag(tab, farm, field)
  tab.click("Look")
  expect shows_flag(tab, farm, field)
  elsewhere = pixel_at(farm, vec2(58, 13))
  use(tab, "Stake", elsewhere.0, elsewhere.1)
  expect not shows_flag(tab, farm, field)

  use(tab, "Stake", 430, 450)
  expect tab.has_text(css(".toast"), "Tap inside a field to stake it.")
  tab.hide()
  expect saved_farm(tab).snapshot() == farm.snapshot()
}

fn harvest(tab: BrowserTab) -> Text { tab.texts(css(".tally li"))[2] }

fn expect_all_reaped(tab: BrowserTab) {
  wait(300ms)
  expect harvest(tab) == "69 kg of rice" and tab.is_visible("It's ready to plant.")
  expect not tab.is_visible(css(".toast"))
  reload_game(tab)
  expect harvest(tab) == "69 kg of rice"
}

test "one press of Space reaps a ripe field while the game is paused" {
  set_time_limit(20m)
  var farm = Farm()
  _ = ripe_field(edit farm)
  tab = open_paused(farm)
  for key in ["tab", "6"] { tab.press(key) }
  for _ in 0..40 {
    if tab.is_visible("It's ready to reap.") { break }
    tab.press("up")
    wait(300ms)
  }

  expect tab.is_visible("It's ready to reap.") and harvest(tab) == "0 kg of rice"
  tab.press("space")
  expect_all_reaped(tab)
}

test "one tap of a finger reaps a ripe field on a phone" {
  set_time_limit(20m)
  var farm = Farm()
  _ = ripe_field(edit farm)
  tab = open_paused(farm, has_touch_screen: true)
  tab.resize(390, 780)
  tab.tap("Reap")
  camera = Viewpoint().camera(390.0 / 780.0)
  pixel = (picture.foot(farm.land, vec2(52, 15.6)) - camera.top_left) * (780 / camera.size.y)
  tab.finger_down(css("body"), F64(pixel.x), F64(pixel.y))
  tab.finger_up()
  expect_all_reaped(tab)
}

test "the page says to tap a ripe field, a click reaps it at any pace, and a second says why not" {
  set_time_limit(20m)
  var farm = Farm()
  field = ripe_field(edit farm)
  tab = open_paused(farm)
  tab.click(each("Pause", "Play", "Fast"))
  point_at_cell(tab, farm, field)
  expect tab.is_visible("It's golden. Choose Reap, and tap it.")
  expect tab.attribute("Reap", "data-tip") == "Tap a ripe field, or drag over golden rice"

  (x, y) = pixel_at(farm, vec2(46, 14))
  use(tab, "Reap", x, y)
  expect harvest(tab) == "69 kg of rice" and not tab.is_visible(css(".toast"))
  use(tab, "Reap", x, y)
  expect harvest(tab) == "69 kg of rice"
  expect tab.has_text(css(".toast"), "There's no ripe rice here.")

  tab.click("How to play")
  expect tab.has_text(css(".help"), "one tap of Reap")
}

test "each click of Bank on the middle of the red mark moves it, until the field is whole" {
  set_time_limit(20m)
  var farm = Farm()
  field = flooded_field(edit farm)
  plant(edit farm, field, 108)
  _ = tap(edit farm, :unmake, vec2(43, 15))
  run(edit farm, 2)
  tab = open_paused(farm)
  for _ in 0..12 {
    if tab.is_visible("1 field") { break }
    flaw = farm.plots[0].flaw
    (x, y) = pixel_of(marks.badges(farm)[0].quad().center)
    use(tab, "Bank", x, y)
    tab.hide()
    tab.show()
    farm = saved_farm(tab)
    expect farm.plots[0].flaw != flaw
  }

  expect tab.is_visible("1 field")
}

test "the page says why the hoe, Bank or Plant did nothing" {
  set_time_limit(20m)
  (label, x, y, reason) = each(
    (
      "Hoe",
      20.0,
      500.0,
      "You can dig on the open slope, but not on the ridge, by the spring or in the lake.",
    ),
    ("Bank", 250.0, 400.0, heap_is_empty),
    ("Plant", 250.0, 400.0, "Seedlings need standing water. Lead some here first."),
  )

  tab = open_paused(Farm())
  if label == "Plant" { use(tab, "Hoe", x, y) }
  use(tab, label, x, y)
  expect tab.has_text(css(".toast"), reason)
}

const heap_is_empty = "The heap is empty. Dig a ditch or hoe more ground to get earth."

// Leaving the tab saves the hill, which tells the test where the mark is.
fn click_bank_on_red_mark(tab: BrowserTab) {
  tab.hide()
  tab.show()
  farm = saved_farm(tab)
  [flaw] = farm.plots.filter_map(plot => plot.flaw) else panic("one plot is broken")
  (x, y) = pixel_at(farm, lattice.center(flaw))
  use(tab, "Bank", x, y)
}

test "a first field that ran out of earth is mended at its red mark, once there's more" {
  set_time_limit(20m)
  tab = open_paused(Farm())
  (x, y) = pixel_at(Farm(), vec2(48, 7))
  click_hill(tab, x, y)
  expect tab.is_visible("0 fields")
  expect lesson_shown(tab)
    == "Nothing grows until the field is sound. Mend it at the red mark, with Bank or the hoe."

  expect becomes_true(20s, () => not tab.is_visible(css(".toast")))
  click_bank_on_red_mark(tab)
  expect tab.has_text(css(".toast"), heap_is_empty)

  use(tab, "Hoe", 250, 400)
  for expected in ["1 field", "2 fields"] {
    click_bank_on_red_mark(tab)
    expect tab.is_visible(expected)
  }
}

test "a right click doesn't use the tool" {
  set_time_limit(20m)
  tab = open_paused(Farm())
  tab.right_click(css("canvas"))
  wait(300ms)
  expect tab.is_visible("0 fields")
  click_hill(tab, 448, 320)
  expect tab.is_visible("1 field")
}
