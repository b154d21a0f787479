import json
import test_tabs { BrowserTab, css, open_blank_tab, wait }
import ../browsing { drag, figures_in_books, open_game }

with test_tabs

test "a field that's carved just before a reload is still there after it" {
  set_time_limit(20m)
  tab = open_game()
  drag(tab, (220, 360), (250, 380))
  expect tab.is_visible("1 field")

  tab.reload()
  tab.set_gpu_drawing(false)
  wait(300ms)
  expect tab.is_visible("1 field")
}

fn saved_farm(tab: BrowserTab) -> Farm {
  Farm.restore(json.decode<Snapshot>(tab.stored(:local, "terraces") else panic("it isn't saved")))
}

type Leaving = hiding | closing | closing_with_no_gpu

test "however the player leaves, the save has the hill as they last saw it" {
  set_time_limit(20m)
  tab = open_game()
  drag(tab, (220, 360), (250, 380))
  tab.click("Pause")
  tab.click(css(".books summary"))
  wait(300ms)
  [spring, _, _, _, _, _, _, _, heap, ..] = figures_in_books(tab) else panic("the books are open")

  leaving = each(Leaving.all)
  if leaving is :closing_with_no_gpu { tab.lose_gpu() }
  if leaving is :hiding { tab.hide() } else { tab.close() }

  saved = saved_farm(open_blank_tab())
  expect saved.plots.size == 1 and (saved.land.from_spring, saved.land.heap) == (spring, heap)
}

test "going back to an old tab doesn't wipe out what was done in a new one" {
  set_time_limit(20m)
  forgotten = open_game()
  forgotten.hide()
  newer = open_game()
  drag(newer, (220, 360), (250, 380))
  newer.close()
  expect saved_farm(forgotten).plots.size == 1

  forgotten.show()
  wait(11s)
  expect saved_farm(forgotten).plots.size == 1
}
