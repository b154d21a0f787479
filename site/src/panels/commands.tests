import test_tabs { css, wait }
import ../browsing { open_game, open_paused, switches_shown }
import ../rules/farm { Farm }

with test_tabs

test "F goes between Fast and Play, and P between Pause and Play, from any pace" {
  set_time_limit(20m)
  tab = open_game()
  tab.focus(css("canvas"))
  var paces = List<Text>()
  for key in ["f", "f", "f", "p", "p", "p", "f"] {
    tab.press(key)
    paces.push(switches_shown(tab).0)
  }

  expect paces == ["Fast", "Play", "Fast", "Pause", "Play", "Pause", "Fast"]
}

test "V and F still answer while the GPU is lost" {
  set_time_limit(20m)
  tab = open_paused(Farm())
  tab.focus(css("canvas"))
  tab.lose_gpu(missing_for: 10s)
  wait(5s)
  expect tab.is_visible("This page needs WebGPU.")
  for key in ["v", "f"] { tab.press(key) }
  wait(8s)
  expect switches_shown(tab) == ("Fast", true)
}
