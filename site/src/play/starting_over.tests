// Start over, which clears the hill at the moment that it's confirmed, or never.
import json
import test_tabs { wait }
import ../browsing {
  ask_to_start_over, click_hill, open_game, open_paused, saved_farm, start_over_question,
}
import ../rules/farm { Farm }
import ../rules/helpers { terrace }

with test_tabs

test "the question closes when another tab takes the hill, and Play here has that tab's work" {
  set_time_limit(20m)
  first = open_game()
  click_hill(first, 250, 400)
  ask_to_start_over(first)
  first.hide()
  second = open_game()
  first.show()
  expect not first.is_visible(start_over_question) and first.is_visible("Play here")

  for x in [400.0, 550.0] { click_hill(second, x, 400) }
  second.close()
  first.click("Play here")
  wait(300ms)
  expect first.is_visible("3 fields") and saved_farm(first).plots.size == 3

  ask_to_start_over(first)
  first.click("Cancel")
  expect first.is_visible("3 fields")
  ask_to_start_over(first)
  first.click("Clear the hill")
  expect first.is_visible("0 fields") and saved_farm(first).plots.is_empty()
}

type Stop = another_tab | another_tab_unheard | lost_gpu

test "however the game stops with the question up, a yes clears the hill at once or never" {
  set_time_limit(20m)
  var farm = Farm()
  _ = terrace(edit farm, 7)
  tab = open_paused(farm)
  ask_to_start_over(tab)
  stop = each(Stop.all)
  if stop is :lost_gpu {
    tab.lose_gpu(missing_for: 5s)
  } else {
    tab.store(:local, "terraces_turn", json.encode("another tab's"), is_heard: stop is :another_tab)
  }

  wait(3s)
  if tab.is_visible(start_over_question) { tab.click("Clear the hill") }
  left = saved_farm(tab).plots.size
  expect left == 1 or stop is :lost_gpu

  if stop is not :lost_gpu { tab.click("Play here") }
  wait(6s)
  expect tab.is_visible(left.with_noun("field", "fields")) and saved_farm(tab).plots.size == left
}
