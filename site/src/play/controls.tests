import test_tabs { css, wait }
import ../browsing { open_game }

with test_tabs

test "someone with only a keyboard can carve a field and read its card" {
  set_time_limit(20m)
  tab = open_game()
  for key in ["tab", "down", "space"] { tab.press(key) }
  wait(300ms)
  expect tab.is_visible("1 field") and tab.is_visible("It needs a notch.")
}
