import test_tabs { wait }
import ../browsing { drag, open_game }

with test_tabs

test "a field that's carved just before a reload is still there after it" {
  set_time_limit(20m)
  tab = open_game()
  drag(tab, (220, 360), (250, 380))
  expect tab.is_visible("1 field")

  tab.reload()
  tab.set_gpu_drawing(false)
  wait(300ms)
  expect tab.is_visible("1 field")
}
