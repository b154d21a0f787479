import test_tabs { css, wait }
import ../browsing { open_game }

with test_tabs

test "on a phone that's held sideways, the accounts end above the tools" {
  set_time_limit(20m)
  tab = open_game()
  tab.click(css(".books summary"))
  tab.resize(844, 390)
  wait(200ms)
  expect not tab.bounding_box(css(".books")).overlaps(tab.bounding_box(css(".tools")))
}

test "in windows of every shape, the open accounts are in sight and clear of the other panels" {
  set_time_limit(20m)
  tab = open_game()
  tab.click(css(".books summary"))
  for (width, height) in [
    (320, 568), (375, 667), (667, 375), (740, 360), (768, 1024), (1280, 720),
  ] {
    tab.resize(width, height)
    wait(200ms)
    books = tab.bounding_box(css(".books"))
    expect books.x >= 0.0 and books.x + books.width <= F64(width) and books.height > 60.0
    for other in [".tools", ".summary", ".options"] {
      expect not books.overlaps(tab.bounding_box(css(other)))
    }
  }
}
