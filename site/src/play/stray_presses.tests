// Presses that weren't meant for the tool, and so must never change the hill.
import shading { vec2 }
import test_tabs { BrowserTab, css, wait }
import ../browsing { drag, open_game, open_paused, pixel_of, saved_farm }
import ../draw/picture
import ../rules/farm { Farm }
import ../rules/helpers { ripe_field }

with test_tabs

fn click_hill(tab: BrowserTab, pixel: (F64, F64)) { drag(tab, pixel, pixel) }

test "a click of Unmake while the GPU is lost destroys nothing when it comes back" {
  set_time_limit(20m)
  var farm = Farm()
  _ = ripe_field(edit farm)
  tab = open_paused(farm)
  tab.click("Unmake")
  tab.lose_gpu(missing_for: 20s)
  wait(5s)
  expect tab.is_visible("This page needs WebGPU.")
  click_hill(tab, pixel_of(picture.foot(farm.land, vec2(52, 15))))
  wait(20s)
  expect tab.is_visible("1 field")
  tab.hide()
  expect saved_farm(tab).crops.count(crop => crop is not none) == 108
}

test "a click that closes Chores hoes nothing, and the next one does" {
  set_time_limit(20m)
  tab = open_game()
  tab.click("Chores")
  for expected in ["0 fields", "1 field"] {
    click_hill(tab, (250, 400))
    expect not tab.is_visible(css(".chores")) and tab.is_visible(expected)
  }
}

test "a double click on Clear the hill leaves it bare, and the next click hoes" {
  set_time_limit(20m)
  tab = open_game()
  click_hill(tab, (250, 400))
  for button in ["How to play", "Start over"] { tab.click(button) }
  tab.double_click("Clear the hill")
  wait(300ms)
  expect tab.is_visible("0 fields")

  tab.pointer_down()
  tab.pointer_up()
  wait(300ms)
  expect tab.is_visible("1 field")
}
