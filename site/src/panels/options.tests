import json
import test_tabs { becomes_true, css, wait }
import ../browsing { chore_switch, chores_shown, open_game, switch_chores }
import ../rules/chores { Chores }
import ../play/saved_game { SavedGame }

with test_tabs

const all_five: List<Text> = ["Carve", "Mend", "Set notches", "Plant", "Reap"]

test "each switch is for its own chore, and is saved at once" {
  set_time_limit(20m)
  tab = open_game()
  expect chores_shown(tab) == all_five

  tab.click("Chores")
  for (title, expected) in [
    ("Carve", Chores { carve: false }),
    ("Mend", Chores { mend: false }),
    ("Set notches", Chores { set_notches: false }),
    ("Plant", Chores { plant: false }),
    ("Reap", Chores { reap: false }),
  ] {
    tab.click(chore_switch(title))
    expect all_five.filter(other => not tab.is_checked(chore_switch(other))) == [title]
    saved = json.decode<SavedGame>(tab.stored(:local, "terraces") else panic("it isn't saved"))
    expect saved.switches.chores == expected
    tab.click(chore_switch(title))
  }
}

test "villagers carve only once Carve is on, and the help's switch leaves the chores alone" {
  set_time_limit(20m)
  tab = open_game()
  switch_chores(tab, ["Carve", "Reap"])
  for _ in 0..3 { tab.click("Villagers help") }
  wait(5s)
  expect tab.has_text(css(".summary p"), "Drag the hoe")
  expect chores_shown(tab) == ["Mend", "Set notches", "Plant"]

  switch_chores(tab, ["Carve"])
  expect becomes_true(15s, () => tab.is_visible("1 field"))
}
