// Start over, which clears the hill at the moment that it's confirmed, or never.
import json
import test_tabs { BrowserTab, wait }
import ../browsing { drag, open_game, open_paused, saved_farm }
import ../rules/farm { Farm }
import ../rules/helpers { terrace }

with test_tabs

const question = "Start over with a bare hill?"

fn ask(tab: BrowserTab) {
  for button in ["How to play", "Start over"] { tab.click(button) }
  expect tab.is_visible(question)
}

test "the question closes when another tab takes the hill, and Play here has that tab's work" {
  set_time_limit(20m)
  first = open_game()
  drag(first, (250, 400), (250, 400))
  ask(first)
  first.hide()
  second = open_game()
  first.show()
  expect not first.is_visible(question) and first.is_visible("Play here")

  for x in [400.0, 550.0] { drag(second, (x, 400), (x, 400)) }
  second.close()
  first.click("Play here")
  wait(300ms)
  expect first.is_visible("3 fields") and saved_farm(first).plots.size == 3

  ask(first)
  first.click("Cancel")
  expect first.is_visible("3 fields")
  ask(first)
  first.click("Clear the hill")
  expect first.is_visible("0 fields") and saved_farm(first).plots.is_empty()
}

type Stop = another_tab | another_tab_unheard | lost_gpu

test "however the game stops with the question up, a yes clears the hill at once or never" {
  set_time_limit(20m)
  var farm = Farm()
  _ = terrace(edit farm, 7)
  tab = open_paused(farm)
  ask(tab)
  stop = each(Stop.all)
  if stop is :lost_gpu {
    tab.lose_gpu(missing_for: 5s)
  } else {
    tab.store(:local, "terraces_turn", json.encode("another tab's"), is_heard: stop is :another_tab)
  }

  wait(3s)
  if tab.is_visible(question) { tab.click("Clear the hill") }
  left = saved_farm(tab).plots.size
  expect left == 1 or stop is :lost_gpu

  if stop is not :lost_gpu { tab.click("Play here") }
  wait(6s)
  expect tab.is_visible(left.with_noun("field", "fields")) and saved_farm(tab).plots.size == left
}
