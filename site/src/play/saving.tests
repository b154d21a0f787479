import json
import test_tabs { BrowserTab, css, open_blank_tab, wait }
import ../browsing {
  chores_shown, click_hill, color, drag, figures_in_books, is_green, is_watery, look, open_game,
  open_paused, open_saved_game, reload_game, saved_farm, shows_flag, start_over, switches_shown,
}
import ../rules/helpers { run, terrace }
import ./saved_game { Pace }

with test_tabs

test "a field that's carved just before a reload is still there after it" {
  set_time_limit(20m)
  tab = open_game()
  drag(tab, (220, 360), (250, 380))
  expect tab.is_visible("1 field")

  reload_game(tab)
  expect tab.is_visible("1 field")
}

type Leaving = hiding | closing | closing_with_no_gpu

test "however the player leaves, the save has the hill as they last saw it" {
  set_time_limit(20m)
  tab = open_game()
  drag(tab, (220, 360), (250, 380))
  tab.click("Pause")
  tab.click(css(".books summary"))
  wait(300ms)
  [spring, _, _, _, _, _, _, _, heap, ..] = figures_in_books(tab) else panic("the books are open")

  leaving = each(Leaving.all)
  if leaving is :closing_with_no_gpu { tab.lose_gpu() }
  if leaving is :hiding { tab.hide() } else { tab.close() }

  saved = saved_farm(open_blank_tab())
  expect saved.plots.size == 1 and (saved.land.from_spring, saved.land.heap) == (spring, heap)
}

test "the hill is saved when its window loses the focus but stays in sight" {
  set_time_limit(20m)
  tab = open_game()
  drag(tab, (220, 360), (250, 380))
  tab.focus(css("canvas"))
  expect tab.stored(:local, "terraces") is none

  // The hill is the page's first control, so this takes the focus out of the window.
  tab.press("shift+tab")
  expect saved_farm(tab).plots.size == 1
}

test "going back to an old tab doesn't wipe out what was done in a new one" {
  set_time_limit(20m)
  forgotten = open_game()
  forgotten.hide()
  newer = open_game()
  drag(newer, (220, 360), (250, 380))
  newer.close()
  expect saved_farm(forgotten).plots.size == 1

  forgotten.show()
  wait(11s)
  expect saved_farm(forgotten).plots.size == 1
}

test "two tabs that take turns keep all of each other's work, whichever is closed last" {
  set_time_limit(20m)
  are_side_by_side = each(false, true)
  first = open_game()
  if not are_side_by_side { first.hide() }
  second = open_game()

  for turn, (playing, idle) in [(second, first), (first, second), (second, first)] {
    if not are_side_by_side {
      idle.hide()
      playing.show()
    }

    if playing.is_visible("Play here") { playing.click("Play here") }
    wait(300ms)
    x = 250.0 + 150.0 * F64(turn)
    click_hill(playing, x, 400)
    expect playing.is_visible((turn + 1).with_noun("field", "fields"))

    // Using one test window takes no focus from another, so these two have to save by the timer.
    if are_side_by_side { wait(10s) }
  }

  second.close()
  first.close()
  expect saved_farm(open_blank_tab()).plots.size == 3
}

test "a browser whose storage is full goes on playing, and says that it won't save" {
  set_time_limit(20m)
  tab = open_game()
  tab.set_storage_full(true)
  reload_game(tab)
  wait(11s)
  expect tab.is_visible("This browser won't save your hill.")
  drag(tab, (220, 360), (250, 380))
  wait(11s)
  expect tab.is_visible("1 field")
}

test "a reload leaves the villagers helping, and a paused hill paused" {
  set_time_limit(20m)
  tab = open_game()
  for switch in ["Villagers help", "Fast"] { tab.click(switch) }
  reload_game(tab)
  expect switches_shown(tab) == ("Fast", true)

  tab.click("Pause")
  tab.click(css(".books summary"))
  wait(300ms)
  before = figures_in_books(tab)
  reload_game(tab)
  tab.click(css(".books summary"))
  expect switches_shown(tab) == ("Pause", true)
  expect before[0] > 0 and figures_in_books(tab) == before

  wait(2s)
  look(tab)
  expect figures_in_books(tab) == before and is_green(color(tab, 250, 350))
}

test "however the switches are left, a new tab, Play here, Start over and a reload all keep them" {
  set_time_limit(20m)
  var playing = open_game()
  for switch in ["Villagers help", "Fast"] { playing.click(switch) }
  var idle = replace(edit playing, open_game())
  expect switches_shown(playing) == ("Fast", true)

  for is_helping in [false, true] {
    playing.click("Villagers help")
    for pace in Pace.all {
      playing.click(pace.label)
      idle.click("Play here")
      (playing, idle) = (idle, playing)
      wait(300ms)
      expect switches_shown(playing) == (pace.label, is_helping)
    }
  }

  start_over(playing)
  expect switches_shown(playing) == ("Fast", true)
  reload_game(playing)
  expect switches_shown(playing) == ("Fast", true)
}

test "a save that has no switches opens with its fields, at Play and with the help off" {
  set_time_limit(20m)
  tab = open_saved_game(json.encode(worked_farm().snapshot()))
  wait(300ms)
  expect tab.is_visible("2 fields") and switches_shown(tab) == ("Play", false)
  expect not tab.is_visible(notice)
}

test "a chore and a flag that are set by keyboard outlast a reload, and Start over takes the flag" {
  set_time_limit(20m)
  first = open_game()
  for key in ["p", "tab", "tab", "tab", "enter", "tab", "tab", "tab", "space", "escape"] {
    first.press(key)
  }

  for key in ["shift+tab", "shift+tab", "up", "up", "space", "s", "space"] { first.press(key) }
  wait(300ms)
  reload_game(first)
  farm = saved_farm(first)
  [flag] = farm.flags.keys() else panic("there's one flag")
  all_but_plant: List<Text> = ["Carve", "Mend", "Set notches", "Reap"]
  expect chores_shown(first) == all_but_plant and shows_flag(first, farm, flag)

  second = open_game()
  expect chores_shown(second) == all_but_plant and shows_flag(second, farm, flag)

  start_over(second)
  expect chores_shown(second) == all_but_plant and not shows_flag(second, farm, flag)
  expect saved_farm(second).flags.is_empty()
}

test "a save from before chores and flags opens with its fields and switches, and all chores on" {
  set_time_limit(20m)
  hill = json.encode(worked_farm().snapshot()).replace(`,"flags":[]`, "")
  expect not hill.contains("flags")
  tab = open_saved_game(`{"switches":{"pace":"paused","villagers_help":true},` + hill[1..])
  wait(300ms)
  expect tab.is_visible("2 fields") and switches_shown(tab) == ("Pause", true)
  expect chores_shown(tab) == ["Carve", "Mend", "Set notches", "Plant", "Reap"]
  expect not tab.is_visible(notice)
  tab.hide()
  expect saved_farm(tab).snapshot() == worked_farm().snapshot()
}

const notice = "Your saved hill couldn't be read, so this is a new one."

// It has two fields, and is on its second day.
fn worked_farm() -> Farm {
  var farm = Farm(start_second: 200)
  for tier in [7, 6] { _ = terrace(edit farm, tier) }
  farm
}

type Damage = cut_off | heap_too_large | huge_totals

fn damaged_save(damage: Damage) -> Text {
  farm = worked_farm()
  saved = json.encode(farm.snapshot())
  match damage {
    :cut_off => saved.first_bytes(5000)
    :heap_too_large => saved.replace("\"heap\":{farm.land.heap}", "\"heap\":{farm.land.heap + 1}")
    :huge_totals => json.encode(Farm().snapshot())
      .replace(`"from_spring":0`, `"from_spring":72057594037927930`)
      .replace(`"ran_off":0`, `"ran_off":72057594037927930`)
  }
}

test "a save that can't be read gives a bare hill, and a notice that stays until it's dismissed" {
  set_time_limit(20m)
  damaged = damaged_save(each(Damage.all))
  tab = open_saved_game(damaged)
  wait(300ms)
  expect tab.texts(css(".tally li")) == ["Day 1", "0 fields", "0 kg of rice"]
  expect tab.is_visible(notice)

  drag(tab, (220, 360), (250, 380))
  expect tab.is_visible("1 field")
  tab.click("Pause")
  wait(30s)
  expect tab.is_visible(notice)

  tab.click("Dismiss")
  reload_game(tab)
  expect tab.is_visible("1 field") and not tab.is_visible(notice)
  expect tab.stored(:local, "terraces.unread") == damaged
}

// Taking this up with Play here is much quicker than loading the page again.
fn leave_from_another_tab(tab: BrowserTab, saved: Str) {
  tab.store(:local, "terraces_turn", json.encode("another tab's"))
  tab.store(:local, "terraces", saved)
  wait(200ms)
}

test "whatever is found in the browser, the hill comes back or the player is told, and not both" {
  set_time_limit(20m)
  tab = open_game()
  expect tab.is_visible("0 fields") and not tab.is_visible(notice)

  whole = json.encode(worked_farm().snapshot())
  fields = whole[1..]
  for turn, text in [
    "",
    "null",
    `{}`,
    whole,
    whole.replace(`"floor"`, `"paddy"`),
    whole.replace(`"crops":[null,`, `"crops":[`),
    `{"switches":{"pace":"fast"},` + fields,
    `{"switches":{"pace":"faster"},` + fields,
    `{"switches":{"villagers_help":1},` + fields,
  ] {
    leave_from_another_tab(tab, text)
    tab.click("Play here")
    wait(300ms)
    is_told = tab.is_visible(notice)
    expect tab.is_visible(if is_told { "0 fields" } else { "2 fields" })

    // The next save puts the old text aside. One that's the same as the last, to the tick, is
    // skipped.
    wait(100ms * turn)
    tab.hide()
    tab.show()
    if is_told {
      kept = tab.stored_keys(:local).filter(key => key.starts_with("terraces.unread"))
      expect kept.any(key => tab.stored(:local, key) == text)
      tab.click("Dismiss")
    }
  }
}

test "each unreadable save is kept under a key of its own" {
  set_time_limit(20m)
  tab = open_game()
  for (text, played) in [("one", 300ms), ("two", 1300ms)] {
    leave_from_another_tab(tab, text)
    tab.click("Play here")
    wait(played)
    tab.hide()
    tab.show()
    tab.click("Dismiss")
  }

  expect tab.stored(:local, "terraces.unread") == "one"
  expect tab.stored(:local, "terraces.unread.2") == "two"
}

test "the notice of an unreadable save outlasts a reload, even in a browser that's full" {
  set_time_limit(20m)
  tab = open_game()
  leave_from_another_tab(tab, damaged_save(:cut_off))
  tab.set_storage_full(each(false, true))
  tab.click("Play here")
  wait(300ms)
  expect tab.is_visible(notice)
  reload_game(tab)
  expect tab.is_visible(notice)
  tab.click("Dismiss")
  wait(1s)
  expect not tab.is_visible(notice)
}

test "a hill that opens paused still shows its stream" {
  set_time_limit(20m)
  var farm = Farm()
  run(edit farm, 5)
  tab = open_paused(farm)
  look(tab)
  expect is_watery(color(tab, 440, 300))
}
