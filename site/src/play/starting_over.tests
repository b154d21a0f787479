// Start over, which clears the hill at the moment that it's confirmed, or never.
import test_tabs { BrowserTab, wait }
import ../browsing { drag, open_game, saved_farm }

with test_tabs

const question = "Start over with a bare hill?"

fn ask(tab: BrowserTab) {
  for button in ["How to play", "Start over"] { tab.click(button) }
  expect tab.is_visible(question)
}

test "the question closes when another tab takes the hill, and Play here has that tab's work" {
  set_time_limit(20m)
  first = open_game()
  drag(first, (250, 400), (250, 400))
  ask(first)
  first.hide()
  second = open_game()
  first.show()
  expect not first.is_visible(question) and first.is_visible("Play here")

  for x in [400.0, 550.0] { drag(second, (x, 400), (x, 400)) }
  second.close()
  first.click("Play here")
  wait(300ms)
  expect first.is_visible("3 fields") and saved_farm(first).plots.size == 3

  ask(first)
  first.click("Clear the hill")
  expect first.is_visible("0 fields") and saved_farm(first).plots.is_empty()
}
