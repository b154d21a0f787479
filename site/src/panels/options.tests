import json
import test_tabs { BrowserTab, becomes_true, css, wait }
import ../browsing { chore_switch, chores_shown, open_game, switch_chores }
import ../rules/chores { Chores }
import ../play/saved_game { SavedGame }
import ./toolbar { Choice }

with test_tabs

const all_five: List<Text> = ["Carve", "Mend", "Set notches", "Plant", "Reap"]

test "each switch is for its own chore, and is saved at once" {
  set_time_limit(20m)
  tab = open_game()
  expect chores_shown(tab) == all_five

  tab.click("Chores")
  for (title, expected) in [
    ("Carve", Chores { carve: false }),
    ("Mend", Chores { mend: false }),
    ("Set notches", Chores { set_notches: false }),
    ("Plant", Chores { plant: false }),
    ("Reap", Chores { reap: false }),
  ] {
    tab.click(chore_switch(title))
    expect all_five.filter(other => not tab.is_checked(chore_switch(other))) == [title]
    saved = json.decode<SavedGame>(tab.stored(:local, "terraces") else panic("it isn't saved"))
    expect saved.switches.chores == expected
    tab.click(chore_switch(title))
  }
}

test "villagers carve only once Carve is on, and the help's switch leaves the chores alone" {
  set_time_limit(20m)
  tab = open_game()
  switch_chores(tab, ["Carve", "Reap"])
  for _ in 0..3 { tab.click("Villagers help") }
  wait(5s)
  expect tab.has_text(css(".summary p"), "Drag the hoe")
  expect chores_shown(tab) == ["Mend", "Set notches", "Plant"]

  switch_chores(tab, ["Carve"])
  expect becomes_true(15s, () => tab.is_visible("1 field"))
}

test "on a phone, the five switches and all eleven tools are in the window and can be tapped" {
  set_time_limit(20m)
  tab = open_game(has_touch_screen: true)
  tab.resize(390, 780)
  expect tab.count(css(".tools button")) == 11
  for choice in Choice.all {
    expect is_on_phone(tab, choice.label)
    tab.tap(choice.label)
    expect tab.attribute(choice.label, "aria-pressed") == "true"
  }

  expect ["Villagers help", "Chores", "How to play"].all(label => is_on_phone(tab, label))
  tab.tap("Chores")
  for title in all_five {
    expect is_on_phone(tab, chore_switch(title))
    tab.tap(chore_switch(title))
    expect not tab.is_checked(chore_switch(title))
  }

  expect not tab.overflows_horizontally(css("html"))

  // A tap on the hill closes the chores, and only the next one digs.
  tab.press("1")
  for expected in ["0 fields", "1 field"] {
    tab.finger_down(css("body"), 120, 450)
    tab.finger_up()
    wait(300ms)
    expect not tab.is_visible(css(".chores")) and tab.is_visible(expected)
  }

  tab.tap("How to play")
  expect ["Chores", "Stake", "Left to you."].all(word => tab.has_text(css(".help"), word))
}

fn is_on_phone(tab: BrowserTab, target: Str) -> Bool {
  box = tab.bounding_box(target)
  box.x >= 0.0 and box.x + box.width <= 390.0 and box.y >= 0.0 and box.y + box.height <= 780.0
}
