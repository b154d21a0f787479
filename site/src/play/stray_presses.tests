// Presses that weren't meant for the tool, and so must never change the hill.
import json
import shading { vec2 }
import test_tabs { BrowserTab, css, wait }
import ../browsing {
  ask_to_start_over, click_here, click_hill, open_game, open_paused, pixel_at, saved_farm,
}
import ../rules/farm { Farm }
import ../rules/helpers { ripe_field }

with test_tabs

test "a click of Unmake while the GPU is lost destroys nothing when it comes back" {
  set_time_limit(20m)
  var farm = Farm()
  _ = ripe_field(edit farm)
  tab = open_paused(farm)
  tab.click("Unmake")
  tab.lose_gpu(missing_for: 20s)
  wait(5s)
  expect tab.is_visible("This page needs WebGPU.")
  (x, y) = pixel_at(farm, vec2(52, 15))
  click_hill(tab, x, y)
  wait(20s)
  expect tab.is_visible("1 field")
  tab.hide()
  expect saved_farm(tab).crops.count(crop => crop is not none) == 108
}

test "a click that closes Chores hoes nothing, and the next one does" {
  set_time_limit(20m)
  tab = open_game()
  tab.click("Chores")
  for expected in ["0 fields", "1 field"] {
    click_hill(tab, 250, 400)
    expect not tab.is_visible(css(".chores")) and tab.is_visible(expected)
  }
}

test "a double click on Clear the hill leaves it bare, and the next click hoes" {
  set_time_limit(20m)
  tab = open_game()
  click_hill(tab, 250, 400)
  ask_to_start_over(tab)
  tab.double_click("Clear the hill")
  wait(300ms)
  expect tab.is_visible("0 fields")

  click_here(tab)
  expect tab.is_visible("1 field")
}

type Device = mouse | finger | keys

// The keys press in the middle of the window.
fn Device.press(self, tab: BrowserTab, x: F64) {
  match self {
    :mouse => {
      tab.point_at(css("canvas"), x, 400)
      tab.pointer_down()
    }
    :finger => tab.finger_down(css("canvas"), x, 400)
    :keys => tab.key_down("space")
  }
}

fn Device.slide_and_lift(self, tab: BrowserTab, x: F64) {
  match self {
    :mouse => {
      tab.point_at(css("canvas"), x, 400)
      tab.pointer_up()
    }
    :finger => {
      tab.finger_move(css("canvas"), x, 400)
      tab.finger_up()
    }
    :keys => {
      tab.press("right")
      tab.key_up("space")
    }
  }
}

// Changing a switch saves the hill, without taking the focus from it.
fn hoed_cells(tab: BrowserTab) -> Int {
  wait(300ms)
  for _ in 0..2 { tab.press("v") }
  saved_farm(tab).works.roles.count(role => role is :floor)
}

test "whatever is pressed or held while the GPU is lost, the hill stays as it was" {
  set_time_limit(20m)
  tab = open_paused(Farm())
  for key in ["tab", "space"] { tab.press(key) }
  for turn, device in Device.all {
    x = 200.0 + 200.0 * F64(turn)
    at_first = hoed_cells(tab)
    device.press(tab, x)
    wait(200ms)
    before = if device is :finger { at_first } else { hoed_cells(tab) }

    // One press outlasts the GPU, one comes before its notice, and one is held until it's back.
    tab.lose_gpu(missing_for: 3s)
    wait(200ms)
    device.slide_and_lift(tab, x + 40.0)
    device.press(tab, x + 60.0)
    device.slide_and_lift(tab, x + 80.0)
    wait(2s)
    device.press(tab, x + 100.0)
    wait(3s)
    expect tab.is_visible("Hoe")
    device.slide_and_lift(tab, x + 120.0)
    expect hoed_cells(tab) == before

    device.press(tab, x)
    device.slide_and_lift(tab, x + 40.0)
    expect hoed_cells(tab) > before
  }
}

// Each of these goes away at the first click, and leaves the hill under the second.
type Button = clear_the_hill | cancel | back_to_the_hill | play_here

fn Button.show(self, tab: BrowserTab) -> Text {
  if self is :play_here {
    tab.store(:local, "terraces_turn", json.encode("{Random.below(1_000_000)}"))
    wait(200ms)
    return "Play here"
  }

  if self is :back_to_the_hill {
    tab.click("How to play")
    return "Back to the hill"
  }

  ask_to_start_over(tab)
  if self is :cancel { "Cancel" } else { "Clear the hill" }
}

test "no double click or double tap on a button uses the tool on the hill behind it" {
  set_time_limit(20m)
  tab = open_paused(Farm())
  for button in Button.all {
    tab.double_click(button.show(tab))
    expect hoed_cells(tab) == 0 and not tab.is_visible(css(".toast"))

    label = button.show(tab)
    box = tab.bounding_box(label)
    tab.tap(label)
    wait(200ms)
    tab.finger_down(css("body"), box.x + box.width / 2.0, box.y + box.height / 2.0)
    tab.finger_up()
    expect hoed_cells(tab) == 0 and not tab.is_visible(css(".toast"))
  }
}

test "a drag or a double click that closes Chores hoes nothing, and Escape costs no press" {
  set_time_limit(20m)
  tab = open_paused(Farm())
  for device in [Device.mouse, Device.finger] {
    tab.click("Chores")
    device.press(tab, 250)
    device.slide_and_lift(tab, 300)
    expect hoed_cells(tab) == 0 and not tab.is_visible(css(".chores"))
  }

  tab.click("Chores")
  tab.point_at(css("canvas"), 250, 400)
  tab.double_click(css("canvas"))
  expect hoed_cells(tab) == 0

  tab.click("Chores")
  tab.press("escape")
  click_hill(tab, 250, 400)
  expect hoed_cells(tab) > 0
}
