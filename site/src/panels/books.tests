import test_tabs { css, wait }
import ../browsing { open_game }

with test_tabs

test "on a phone that's held sideways, the accounts end above the tools" {
  set_time_limit(20m)
  tab = open_game()
  tab.click(css(".books summary"))
  tab.resize(844, 390)
  wait(200ms)
  expect not tab.bounding_box(css(".books")).overlaps(tab.bounding_box(css(".tools")))
}
